// Plays the synthesizer's sounds, and keeps track of which blurp is being heard.
import storage
import ./bands { Losses, Utterance }
import ./parts { Part, sound_of }
import ./speaker { Speaker }
import ./synth

// The player gets this long to make another move before the mud answers.
const pause_after_move = 350ms

// If a line is one blurp that's been picked out of the word, `picked` says which.
data Line { part: Part, blurps: Utterance, picked: Int? = none }

pub data Sounding { part: Part, blurp: Int, losses: Losses, is_alone: Bool }

pub var sounding: Sounding? = none

// The stack goes once round for each utterance, and this counts them.
pub var laps = 0

// The switch is shared by every tab, and cuts this one's sound short from any of them.
live saved_sound = storage.slot("sound", true, on.outside_change: Speaker.hush())
pub live is_muted = not @saved_sound.value

pub var has_no_audio = false

// What the mud itself is saying, as opposed to the frog, who says the target.
pub live mud_sounding: Sounding? = if is_saying(:target) { none } else { @sounding }

pub fn is_saying(part: Part) -> Bool { @sounding?.part == part }

// Says the blurps once for each of `parts`.
pub fn say(blurps: Utterance, parts: List<Part>, after_move: Bool = false) {
  recite(parts.map(part => Line { part, blurps: copy blurps }), after_move)
}

// Says just one blurp of the target, and then the same one of the attempt.
pub fn compare(blurp: Int, target: Losses, attempt: Losses) {
  recite(
    [
      Line { part: :target, blurps: [target], picked: blurp },
      Line { part: :attempt, blurps: [attempt], picked: blurp },
    ],
    false,
  )
}

// This cuts off whatever was being said.
action recite(lines: List<Line>, after_move: Bool) {
  restart if running

  @has_no_audio = not Speaker.wake()
  fall_silent()
  if after_move { await sleep(pause_after_move) }
  for line in lines {
    (part, is_alone) = (line.part, line.picked is not none)
    if not @is_muted { play_part(part, line.blurps) }
    for i, losses in line.blurps {
      @sounding = Sounding { part, blurp: line.picked else i, losses, is_alone }
      await sleep(if part == :word { synth.slurred_beat } else { synth.beat })
    }

    if part != :target and not is_alone { @laps += 1 }
  }

  @sounding = none
}

// Plays one blurp that's no part of the puzzle, so nothing on the page moves for it.
pub fn try_out(losses: Losses) {
  stop()
  if not @is_muted and Speaker.wake() { play_part(:target, [losses]) }
}

pub fn stop() {
  recite.stop()
  fall_silent()
}

pub fn toggle_mute() {
  @saved_sound.set(@is_muted)
  Speaker.hush()
}

// app.stet claims that nothing else plays a sound.
fn play_part(part: Part, blurps: [Losses]) {
  claim before Speaker.play(samples) { identical(samples, sound_of(part, blurps)) }
  claim Speaker.play.calls.size == 1

  Speaker.play(sound_of(part, blurps))
}

fn fall_silent() {
  Speaker.hush()
  @sounding = none
}
