import ./lids { Sector }

const word: Word = [:oo, :ee]
const blank: Sector = [0; 8]

// Together these say "oo ee", once the second has been turned.
const first = Lid { sectors: [[0, 3, 2, 5, 0, 0, 0, 0], [0, 4, 6, 0, 0, 0, 1, 1]] }
const second = Lid { sectors: [[0, 0, 0, 6, 6, 4, 0, 0], [0, 0, 0, 0, 6, 6, 6, 6]] }

fn with_spare(sectors: List<Sector>) -> Puzzle? {
  Puzzle.checked(word, [first, second, Lid { sectors }], [0, 1, none])
}

test "a puzzle whose wrong settings are all plainly wrong is accepted" {
  expect Puzzle.checked(word, [first, second], [0, 1]) is not none
  expect with_spare([[6, 0, 0, 0, 0, 0, 0, 0], [5, 0, 0, 0, 0, 0, 0, 0]]) is not none
}

test "a solution that's wrong, or isn't a setting at all, is rejected" {
  solutions: List<Setting> = [[0, 0], [0, none], [0], [0, 1, 0], [0, 3], [0, -1]]
  for solution in solutions {
    expect Puzzle.checked(word, [first, second], solution) is none
  }
}

test "a spare lid that makes only a small dent is rejected" {
  expect with_spare([[1, 0, 0, 0, 0, 0, 0, 0], blank]) is none
}

test "a spare lid that only makes everything quieter is rejected" {
  expect with_spare([[4; 8], [4; 8]]) is none
}

test "a spare lid is rejected if, at just one turn, its deep notches are drowned out" {
  high: Sector = [0, 0, 0, 0, 0, 0, 6, 6]
  expect with_spare([high, blank]) is none
  expect with_spare([blank, high]) is none
}

// Stacked unturned, these miss "ah oo" only in the three highest bands.
test "lids are rejected if a wrong setting differs only where the pot's own slope drowns it" {
  lids = [
    Lid { sectors: [[1, 2, 0, 0, 3, 0, 0, 0], [0, 0, 0, 0, 1, 4, 4, 4]] },
    Lid { sectors: [[0, 0, 0, 0, 0, 2, 2, 2], [0, 0, 0, 0, 0, 1, 0, 4]] },
    Lid { sectors: [[2, 0, 0, 0, 0, 4, 3, 0], [0, 3, 2, 5, 5, 0, 0, 0]] },
  ]

  expect says(stack_for(lids, [0, 1, 0]), [:ah, :oo])
  expect Puzzle.checked([:ah, :oo], lids, [0, 1, 0]) is none
}

test "a second way to say the word exactly isn't a wrong setting" {
  whole = Lid { sectors: [[3, 2, 0, 0, 3, 5, 3, 4], [3, 2, 0, 0, 3, 5, 3, 4]] }
  expect Puzzle.checked([:ah, :ah], [whole], [0]) is not none
}

// A board counts a lid's turns by the word's length, so it would sound unlike its picture.
test "a lid that hasn't one sector for each blurp is rejected" {
  deep: Sector = [6, 0, 0, 0, 0, 0, 0, 0]
  expect with_spare([deep, deep]) is not none
  expect with_spare(List.filled(each(1, 3), deep)) is none
}

test "a lid with no notches is rejected, since the word is said with it or without it" {
  expect with_spare([blank, blank]) is none
}
