import ./bands { band_centers }
import ./cutting { puzzle_for }
import ./hearing { bare_losses }
import ./lessons { Lesson }
import ./lids { Sector }
import ./puzzle { stack_for, utter }
import ./vowels { Vowel, pronounce }

const bare: Losses = [0; 8]

// Measures one pitch in a sound, in decibels, with a plain Fourier sum.
fn level(sound: [F32], hertz: F64) -> F64 {
  var real = 0.0, imaginary = 0.0
  for at, sample in sound {
    angle = tau * hertz * F64(at) / 24_000.0
    real += F64(sample) * angle.cos()
    imaginary += F64(sample) * angle.sin()
  }

  20.0 * real.hypot(imaginary).log10()
}

fn peak(sound: [F32]) -> F64 { sound.map(sample => F64(sample).abs()).max() else 0.0 }

// The power around one pitch. The window is as wide as the gap between the buzz's harmonics, so
// that it measures the filter and not where they happen to fall.
fn power_near(sound: [F32], hertz: Int) -> F64 {
  math.sum(List.filled_by(22, i => 10.0.pow(level(sound, F64(hertz - 55 + i * 5)) / 10.0)))
}

// The pitch at which a sound is strongest, within some range.
fn resonance(sound: [F32], low: Int, high: Int) -> Int {
  pitches = List.filled_by((high - low) / 25, i => low + i * 25)
  pitches.max_by(hertz => power_near(sound, hertz)) else 0
}

test "the sound loses 6 dB for each step, in every band" (notches: Sector) {
  var losses = bare
  for band in 0..8 { losses[band] = notches[band] }
  (open, covered) = (speak([bare]), speak([losses]))
  for band, hertz in band_centers {
    lost = level(open, hertz) - level(covered, hertz)
    expect (lost - 6.02 * F64(losses[band])).abs() < 1.0
  }
}

// How many decibels each band of the bare pot is below its lowest. The buzz has energy only at its
// harmonics, so this measures one click of it, which rings out before the next.
fn measured_slope(sound: [F32]) -> List<F64> {
  middle = sound[4800..5400]
  click = 4800 + (middle.find_max_by(sample => F64(sample)) else panic("the blurp has a middle"))
  ring = sound[click - 20..click + 150]
  band_centers.map(hertz => level(ring, band_centers[0]) - level(ring, hertz))
}

test "the ear's numbers for the bare pot are what's played, to the nearest tenth of a decibel" {
  for band, decibels in measured_slope(each(speak([bare]), slur([bare, bare]))) {
    expect (10.0 * decibels).round() == F64(bare_losses[band])
  }
}

const no_slope = List.filled(8, 0.0)

// How many decibels each band of a blurp is below its loudest, counting what the lids take from a
// pot that has this slope. Anything below 24 dB is drowned out.
fn measured_depths(losses: Losses, slope: [F64]) -> List<F64> {
  (open, covered) = (speak([bare]), speak([losses]))
  lost = List.filled_by(8, band => {
    slope[band] + level(open, band_centers[band]) - level(covered, band_centers[band])
  })

  least = lost.min() else 0.0
  lost.map(decibels => min(decibels - least, 24.08))
}

test "deep notches don't spill into the bands that can be heard" (first: Sector, second: Sector) {
  var losses = bare
  for band in 0..8 { losses[band] = first[band] + second[band] }
  least = losses.min() else 0
  for band, depth in measured_depths(losses, no_slope) {
    expect (depth - 6.02 * F64(min(losses[band] - least, 4))).abs() < 1.0
  }
}

fn measured_shift(first: Losses, second: Losses, slope: [F64]) -> F64 {
  (ones, others) = (measured_depths(first, slope), measured_depths(second, slope))
  shifts = List.filled_by(8, band => ones[band] - others[band])
  (shifts.max() else 0.0) - (shifts.min() else 0.0)
}

// The fairness proof is about the ear's numbers, and this is about the samples.
test "in every lesson, one lid out of place shifts a blurp by nearly 18 dB, and 12 with the slope" {
  set_time_limit(120s)
  cut = puzzle_for(Lesson.all[each(0..18)].recipe())
  target = pronounce(cut.word)
  for id in 0..cut.lids.size {
    for turn in -1..cut.word.size {
      var setting = copy cut.solution
      setting[id] = if turn < 0 { none } else { some(turn) }
      said = utter(stack_for(cut.lids, setting), cut.word.size)
      expect said == target or any_blurp_differs(said, target)
    }
  }
}

fn any_blurp_differs(said: [Losses], target: [Losses]) -> Bool {
  slope = measured_slope(speak([bare]))
  for blurp, losses in said {
    if measured_shift(losses, target[blurp], no_slope) <= 17.0 { continue }
    if measured_shift(losses, target[blurp], slope) > 12.0 { return true }
  }

  false
}

// The ranges are wide enough for the usual measurements of men's vowels in American English.
test "each vowel is strongest where a voice has its first two resonances" {
  (vowel, first, second) = each(
    (Vowel.oo, (230, 380), (680, 1000)),
    (Vowel.oh, (420, 560), (680, 1000)),
    (Vowel.ah, (650, 850), (1000, 1350)),
    (Vowel.aa, (600, 800), (1650, 1950)),
    (Vowel.eh, (430, 620), (1700, 2000)),
    (Vowel.ee, (230, 350), (2150, 2500)),
    (Vowel.er, (420, 540), (1280, 1520)),
  )

  sound = speak([vowel.losses])
  expect first.0 <= resonance(sound, 230, 950) <= first.1
  expect second.0 <= resonance(sound, first.1 + 150, 3500) <= second.1
}

test "a blurp sounds the same wherever it comes, and is over before the next" {
  sound = speak(pronounce([:oo, :ah, :ee]))
  expect sound == speak([Vowel.oo.losses]) + speak([Vowel.ah.losses]) + speak([Vowel.ee.losses])
  expect sound.size == 3 * 14_880
  expect peak(sound[13_000..14_880]) == 0.0
}

test "every vowel is loud enough to hear" {
  expect peak(speak([Vowel.all[each(0..7)].losses])) > 0.15
}

test "no sound clips, however deep the cuts" (first: Sector, second: Sector, is_deep: Bool) {
  var losses = bare
  for band in 0..8 {
    losses[band] = first[band] + (if is_deep { 5 * second[band] } else { 0 })
  }

  expect peak(speak([losses])) < 1.0 and peak(slur([bare, losses])) < 1.0
}

test "a slurred word goes from its first vowel to its last, without a gap" {
  sound = slur(pronounce([:ah, :ee]))
  expect sound.size == 2 * 6240
  expect resonance(sound[1200..3600], 230, 3500) > 600
  expect resonance(sound[9000..], 230, 3500) < 400
  expect peak(sound[6000..6500]) > 0.08
}

test "a slurred word has each of its vowels in turn" {
  sound = slur(pronounce([:ee, :ah, :oo, :aa, :ee]))
  is_open =
    List.filled_by(5, i => resonance(sound[i * 6240 + 2000..i * 6240 + 4240], 230, 950) > 600)
  expect is_open == [false, true, false, true, false]
}
