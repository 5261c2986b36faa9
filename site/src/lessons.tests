import ./cutter { cut_puzzle }
import ./lids { Lid }

// In how many of its turns a lid cuts no band too deep.
fn fits(lid: Lid, word: Word) -> Int {
  List.filled_by(word.size, turn => Lid { ..lid, turn }).count(turned => {
    for blurp, vowel in word {
      for band in 0..8 {
        if turned.notch(blurp, band) > vowel.losses[band] { return false }
      }
    }

    true
  })
}

fn fits_of(lesson: Lesson) -> List<Int> {
  cut = cut_puzzle(lesson.recipe()) else panic("the lesson has no puzzle")
  cut.lids.map(lid => fits(lid, lesson.word)).sorted()
}

test "every lesson has a fair puzzle" {
  for lesson in Lesson.all { expect cut_puzzle(lesson.recipe()) is not none }
}

test "as its tip says, the first spare spoils a vowel whichever way it's turned" {
  expect fits_of(:wow).count(ways => ways == 0) == 1
}
