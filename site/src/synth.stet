// The page's one synthesizer. It's given only losses, so it can't treat a target and an attempt
// differently.
import math { pi, tau }
import random
import ./bands { Losses }
import ./filter { ease, impulse_response, sample_rate }

// One blurp starts this long after the one before.
pub const beat = 620ms

// When the vowels are run together, each gets this long.
pub const slurred_beat = 260ms

const blurp_seconds = 0.46
const resting_hertz = 92.0
const volume = 5.5

// Says each blurp by itself, on the beat.
pub fn speak(blurps: [Losses]) -> List<F32> {
  source = burble(blurp_seconds)
  var sound = List.filled(sample_count(beat) * blurps.size, 0.0)
  for i, losses in blurps {
    add_filtered(edit sound, i * sample_count(beat), source, losses)
  }

  sound.map(sample => F32(sample * volume))
}

// Says the vowels in one long blurp, each fading into the next, so that they make a word.
pub fn slur(blurps: [Losses]) -> List<F32> {
  share = sample_count(slurred_beat)
  source = burble(F64(share * blurps.size) / sample_rate)
  var sound = List.filled(source.size, 0.0)
  for i, losses in blurps {
    faded = List.filled_by(source.size, at => {
      position = (F64(at) / F64(share) - 0.5).clamp(0.0, F64(blurps.size - 1))
      source[at] * ease(1.0 - (position - F64(i)).abs())
    })

    add_filtered(edit sound, 0, faded, losses)
  }

  sound.map(sample => F32(sample * volume))
}

fn sample_count(time: Duration) -> Int { whole_samples(F64(time.ms()) / 1000.0) }

fn whole_samples(seconds: F64) -> Int {
  (seconds * sample_rate).round().to_int() else panic("a sound is only seconds long")
}

// The mud's raw sound, which is a bubble's plop and then a buzz of clicks.
fn burble(seconds: F64) -> List<F64> {
  var source = List.filled_by(whole_samples(seconds), at => plop(F64(at) / sample_rate))

  // The seed is fixed, so that only the lids can make two blurps differ.
  var rng = random.new(1), at = whole_samples(0.02)
  while at < source.size {
    time = F64(at) / sample_rate
    swell = ease(time / 0.06) * ease((seconds - time) / 0.1)
    source[at] += swell * (0.9 + 0.2 * rng.float())
    at += whole_samples((0.99 + 0.02 * rng.float()) / pitch(time, seconds))
  }

  source
}

// A bubble's note rises as it bursts.
fn plop(time: F64) -> F64 {
  part = time / 0.045
  if part >= 1.0 { return 0.0 }
  0.03 * (pi * part).sin() * (tau * time * (150.0 + 220.0 * part)).sin()
}

// The buzz swoops up and sags as a voice does, with a wobble that keeps it muddy.
fn pitch(time: F64, seconds: F64) -> F64 {
  part = time / seconds
  swoop = 0.3 * (pi * part.sqrt()).sin() - 0.1 * part
  resting_hertz * (1.0 + swoop + 0.025 * (tau * 11.0 * time).sin())
}

fn add_filtered(edit sound: [F64], start: Int, source: [F64], losses: Losses) {
  response = impulse_response(losses)
  for at, sample in source {
    // Nearly all of the source is the silence between clicks.
    if sample == 0.0 { continue }
    for lag in 0..min(response.size, sound.size - start - at) {
      sound[start + at + lag] += sample * response[lag]
    }
  }
}
