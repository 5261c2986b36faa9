// A tangle is a puzzle whose lids can't be placed one at a time, since each fits in several ways.
import ./bands { Band, band_count }
import ./lids { Lid }
import ./puzzle { Puzzle, Setting, bite, is_answer }
import ./vowels { Vowel }

pub const fewest_tangled = 3
pub const most_tangled = 4

// This is read straight off the notches, with none of the code that it judges.
pub spec fn is_tangle(puzzle: Puzzle) -> Bool {
  3 <= puzzle.lids.size <= 4
    and (every setting: Setting {
      is_answer(puzzle.lids, setting, puzzle.word) == (setting == puzzle.solution)
    })
    and (every place in puzzle.solution { place is not none })
    and (every lid in puzzle.lids { fits_twice(lid, puzzle.word) })
    and any second in 0..puzzle.lids.size {
      any first in 0..second { is_dead_end(puzzle, first, second) }
    }
}

spec fn fits_twice(lid: Lid, word: [Vowel]) -> Bool {
  any later in 0..word.size {
    any earlier in 0..later {
      fits_alone(lid, earlier, word) and fits_alone(lid, later, word)
    }
  }
}

// Whether these two lids can fit together while they aren't both turned as in the answer.
spec fn is_dead_end(puzzle: Puzzle, first: Int, second: Int) -> Bool {
  require 0 <= first < second < puzzle.lids.size

  any first_turn in 0..puzzle.word.size {
    any second_turn in 0..puzzle.word.size {
      (puzzle.solution[first] != first_turn or puzzle.solution[second] != second_turn)
        and fit_together(
          puzzle.lids[first],
          first_turn,
          puzzle.lids[second],
          second_turn,
          puzzle.word,
        )
    }
  }
}

spec fn fits_alone(lid: Lid, turn: Int, word: [Vowel]) -> Bool {
  every blurp, vowel in word {
    every band in 0..band_count { bite(lid, turn, blurp, band) <= vowel.losses[band] }
  }
}

spec fn fit_together(
  first: Lid,
  first_turn: Int,
  second: Lid,
  second_turn: Int,
  word: [Vowel],
) -> Bool {
  every blurp, vowel in word {
    every band in 0..band_count {
      bite(first, first_turn, blurp, band) + bite(second, second_turn, blurp, band)
        <= vowel.losses[band]
    }
  }
}

pub fn is_tangled(puzzle: Puzzle) -> Bool {
  claim result == is_tangle(puzzle)

  fewest_tangled <= puzzle.lids.size <= most_tangled
    and puzzle.has_one_answer()
    and puzzle.solution.all(place => place is not none)
    and puzzle.lids.all(lid => has_two_fits(lid, puzzle.word))
    and has_dead_end(puzzle)
}

fn has_two_fits(lid: Lid, word: [Vowel]) -> Bool {
  claim result == fits_twice(lid, word)

  for later in 0..word.size {
    for earlier in 0..later {
      if can_fit(lid, earlier, word) and can_fit(lid, later, word) { return true }
    }
  }

  false
}

fn has_dead_end(puzzle: Puzzle) -> Bool {
  for second in 0..puzzle.lids.size {
    for first in 0..second {
      if can_mislead(puzzle, first, second) { return true }
    }
  }

  false
}

fn can_mislead(puzzle: Puzzle, first: Int, second: Int) -> Bool {
  require 0 <= first < second < puzzle.lids.size
  claim result == is_dead_end(puzzle, first, second)

  for first_turn in 0..puzzle.word.size {
    for second_turn in 0..puzzle.word.size {
      if (puzzle.solution[first] != first_turn or puzzle.solution[second] != second_turn)
          and can_pair(
            puzzle.lids[first],
            first_turn,
            puzzle.lids[second],
            second_turn,
            puzzle.word,
          ) {
        return true
      }
    }
  }

  false
}

fn can_fit(lid: Lid, turn: Int, word: [Vowel]) -> Bool {
  claim result == fits_alone(lid, turn, word)

  for blurp, vowel in word {
    for band in 0..band_count {
      if notch_at(lid, turn, blurp, band) > vowel.losses[band] { return false }
    }
  }

  true
}

fn can_pair(first: Lid, first_turn: Int, second: Lid, second_turn: Int, word: [Vowel]) -> Bool {
  claim result == fit_together(first, first_turn, second, second_turn, word)

  for blurp, vowel in word {
    for band in 0..band_count {
      depth = notch_at(first, first_turn, blurp, band) + notch_at(second, second_turn, blurp, band)
      if depth > vowel.losses[band] { return false }
    }
  }

  true
}

fn notch_at(lid: Lid, turn: Int, blurp: Int, band: Band) -> Int {
  lid.sectors[(blurp - turn).floor_mod(lid.sectors.size)][band]
}
