import ./cutter { Recipe }
import ./cutting { Step, board_after, puzzle_for, sample_puzzle, sample_recipe }

// Both lists of lids in their order, and the sector that each lid shows under each blurp.
fn looks(board: Board) -> (List<Int>, List<Int>, List<Sector>) {
  rims = List.filled_by(12, i => board.lid(i / 3).sector_for(i % 3))
  (board.on_pot(), board.on_shelf(), rims)
}

test "a stack reads back looking as it did, unless it was solved or as dealt" (steps: List<Step>) {
  board = board_after(steps)
  back = json.decode<Stack>(json.encode(stack_of(board, :by_ear))).board_for(board.puzzle)
  if board.is_solved() or looks(board) == looks(board_after([])) {
    expect back is none
  } else {
    expect back.map(found => looks(found)) == looks(board)
  }
}

test "a whole lap, or stacking and lifting the first lid, leaves the lids as they were dealt" {
  expect not is_half_finished(board_after([:turn(1, each(3, -3, 6))]))
  expect not is_half_finished(board_after([:toggle(0), :toggle(0)]))
  expect is_half_finished(board_after([:toggle(1), :toggle(1)]))
}

test "a stack doesn't suit other lids, even if there are as many" {
  stack = stack_of(board_after([:toggle(3)]), :by_ear)
  other = puzzle_for(Recipe { ..sample_recipe, seed: 8 })
  expect stack.board_for(sample_puzzle()) is not none and stack.board_for(other) is none
}

test "a stack that loses, doubles or invents a lid is refused" {
  stack = stack_of(board_after([:toggle(3)]), :by_ear)
  orders: List<List<Int>> = [
    [],
    [3, 0, 1],
    [3, 0, 1, 1],
    [3, 0, 1, 4],
    [3, -1, 1, 2],
    [3, 0, 1, 2, 4],
  ]
  for order in orders {
    expect Stack { ..stack, order }.board_for(sample_puzzle()) is none
  }

  expect Stack { ..stack, places: stack.places[1..], order: [2, 0, 1] }.board_for(sample_puzzle())
    is none
}

test "so is one with a turn that a lid doesn't have" {
  var stack = stack_of(board_after([:toggle(3)]), :by_ear)
  stack.places[0].turn = each(-1, 3, Int.max_value())
  expect stack.board_for(sample_puzzle()) is none
}
