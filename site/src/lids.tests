const low: Sector = [3, 1, 0, 0, 0, 0, 0, 0]
const middle: Sector = [0, 0, 0, 2, 2, 0, 0, 0]
const high: Sector = [0, 1, 0, 0, 0, 0, 4, 6]

fn lid(turn: Int) -> Lid { Lid { sectors: [low, middle, high], turn } }

test "successive blurps pass through successive sectors" {
  expect [0, 1, 2].map(blurp => lid(0).sector_for(blurp)) == [low, middle, high]
}

test "a clockwise turn hands each sector to the next blurp, however often the lid has gone round" {
  turned = lid(each(1, 4, -2))
  expect [0, 1, 2].map(blurp => turned.sector_for(blurp)) == [high, low, middle]
}

test "a bare pot loses nothing" { expect losses_through([], 0) == [0; 8] }

test "notches add up, with no ceiling" {
  expect losses_through([lid(0), lid(1)], 0) == [3, 2, 0, 0, 0, 0, 4, 6]
  expect losses_through([lid(1), lid(0), lid(1)], 0) == [3, 3, 0, 0, 0, 0, 8, 12]
}
