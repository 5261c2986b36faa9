// A tangle is a puzzle whose lids can't be placed one at a time, since each fits in several ways.
import ./bands { Band, band_count }
import ./lids { Lid }
import ./puzzle { Puzzle, Setting, bite, is_answer, is_fair }
import ./vowels { Vowel, Word }

pub const fewest_tangled = 3
pub const most_tangled = 4

// What fits is read straight off the notches, with none of the code that it judges.
pub spec fn is_tangle(word: Word, lids: List<Lid>, solution: Setting) -> Bool {
  3 <= lids.size <= 4
    and solution.size == lids.size
    and (every setting: Setting { is_answer(lids, setting, word) == (setting == solution) })
    and (every place in solution { place is not none })
    and (every lid in lids { fits_twice(lid, word) })
    and any second in 0..lids.size {
      any first in 0..second { is_dead_end(word, lids, solution, first, second) }
    }
}

spec fn fits_twice(lid: Lid, word: [Vowel]) -> Bool {
  any later in 0..word.size {
    any earlier in 0..later {
      fits_alone(lid, earlier, word) and fits_alone(lid, later, word)
    }
  }
}

// Whether these two lids can fit together while they aren't both turned as in the answer.
spec fn is_dead_end(
  word: [Vowel],
  lids: [Lid],
  solution: Setting,
  first: Int,
  second: Int,
) -> Bool {
  require 0 <= first < second < lids.size and solution.size == lids.size

  any first_turn in 0..word.size {
    any second_turn in 0..word.size {
      (solution[first] != first_turn or solution[second] != second_turn)
        and fit_together(lids[first], first_turn, lids[second], second_turn, word)
    }
  }
}

spec fn fits_alone(lid: Lid, turn: Int, word: [Vowel]) -> Bool {
  every blurp, vowel in word {
    every band in 0..band_count { bite(lid, turn, blurp, band) <= vowel.losses[band] }
  }
}

spec fn fit_together(
  first: Lid,
  first_turn: Int,
  second: Lid,
  second_turn: Int,
  word: [Vowel],
) -> Bool {
  every blurp, vowel in word {
    every band in 0..band_count {
      bite(first, first_turn, blurp, band) + bite(second, second_turn, blurp, band)
        <= vowel.losses[band]
    }
  }
}

pub fn checked_tangle(word: Word, lids: List<Lid>, solution: Setting) -> Puzzle? {
  claim (result is not none) == (is_tangle(word, lids, solution) and is_fair(word, lids, solution))
  claim if result is some(puzzle) {
    puzzle.word == word and puzzle.lids == lids and puzzle.solution == solution
  }

  if not fewest_tangled <= lids.size <= most_tangled or solution.size != lids.size { return none }
  if solution.any(place => place is none) { return none }
  if not lids.all(lid => check_fits_twice(lid, word)) { return none }

  // Most sets fail here, which is far quicker than trying every setting.
  if not has_dead_end(word, lids, solution) { return none }
  puzzle = try Puzzle.checked(word, lids, solution)
  if puzzle.has_one_answer() { puzzle } else { none }
}

// A spec function never runs, so each `check_x` below works out what `x` above means, and is proved
// to agree with it. They share no code, so that one slip can't change both.
fn check_fits_twice(lid: Lid, word: [Vowel]) -> Bool {
  claim result == fits_twice(lid, word)

  for later in 0..word.size {
    for earlier in 0..later {
      if check_fits_alone(lid, earlier, word) and check_fits_alone(lid, later, word) { return true }
    }
  }

  false
}

fn has_dead_end(word: [Vowel], lids: [Lid], solution: Setting) -> Bool {
  require solution.size == lids.size
  claim result == any second in 0..lids.size {
    any first in 0..second { is_dead_end(word, lids, solution, first, second) }
  }

  for second in 0..lids.size {
    for first in 0..second {
      if check_is_dead_end(word, lids, solution, first, second) { return true }
    }
  }

  false
}

fn check_is_dead_end(
  word: [Vowel],
  lids: [Lid],
  solution: Setting,
  first: Int,
  second: Int,
) -> Bool {
  require 0 <= first < second < lids.size and solution.size == lids.size
  claim result == is_dead_end(word, lids, solution, first, second)

  for first_turn in 0..word.size {
    for second_turn in 0..word.size {
      if (solution[first] != first_turn or solution[second] != second_turn)
          and check_fit_together(lids[first], first_turn, lids[second], second_turn, word) {
        return true
      }
    }
  }

  false
}

fn check_fits_alone(lid: Lid, turn: Int, word: [Vowel]) -> Bool {
  claim result == fits_alone(lid, turn, word)

  for blurp, vowel in word {
    for band in 0..band_count {
      if notch_at(lid, turn, blurp, band) > vowel.losses[band] { return false }
    }
  }

  true
}

fn check_fit_together(
  first: Lid,
  first_turn: Int,
  second: Lid,
  second_turn: Int,
  word: [Vowel],
) -> Bool {
  claim result == fit_together(first, first_turn, second, second_turn, word)

  for blurp, vowel in word {
    for band in 0..band_count {
      depth = notch_at(first, first_turn, blurp, band) + notch_at(second, second_turn, blurp, band)
      if depth > vowel.losses[band] { return false }
    }
  }

  true
}

// `Lid.notch` goes by the lid's own turn, so trying another with it would mean a copy of the lid
// for every notch that's read.
fn notch_at(lid: Lid, turn: Int, blurp: Int, band: Band) -> Int {
  claim result == Lid { ..lid, turn }.notch(blurp, band)

  lid.sectors[(blurp - turn).floor_mod(lid.sectors.size)][band]
}
