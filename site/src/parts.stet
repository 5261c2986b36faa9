// The parts that can be spoken, and the sound of each.
import ./bands { Losses }
import ./board { Board }
import ./synth
import ./vowels { pronounce }

// The target and the attempt are said a blurp at a time, and the word is a right attempt's vowels
// run together.
pub type Part = target | attempt | word

pub fn sound_of(part: Part, blurps: [Losses]) -> List<F32> {
  claim if part != :word { identical(result, synth.speak(blurps)) }

  if part == :word { synth.slur(blurps) } else { synth.speak(blurps) }
}

pub proof fn a_right_attempt_sounds_like_the_target(board: Board) {
  require board.is_solved()
  claim identical(
    sound_of(:attempt, board.attempt()),
    sound_of(:target, pronounce(board.puzzle.word)),
  )
}
