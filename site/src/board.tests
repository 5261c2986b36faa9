import ./cutting { Step, board_after }

test "a new board has every lid on the shelf" {
  board = board_after([])
  expect board.on_shelf() == [0, 1, 2, 3] and board.on_pot() == []
  expect not board.is_solved()
}

test "a lid goes on top of the stack, unless it's moved to a place in it" {
  expect board_after([:toggle(0), :toggle(2), :toggle(1)]).on_pot() == [1, 2, 0]
  expect board_after([:toggle(0), :toggle(2), :move(3, true, 0)]).on_pot() == [2, 3, 0]
  expect board_after([:toggle(0), :toggle(2), :move(2, true, none)]).on_pot() == [0, 2]
  expect board_after([:toggle(2), :toggle(2)]).on_shelf() == [2, 0, 1, 3]
}

test "no lid is lost or doubled, and the sound is that of the lids that are shown on the pot" (
  steps: List<Step>,
) {
  board = board_after(steps)
  expect (board.on_pot() + board.on_shelf()).sorted() == [0, 1, 2, 3]
  for blurp, losses in board.attempt() {
    for band in 0..8 {
      expect losses[band] == board.on_pot().sum(id => board.lid(id).notch(blurp, band))
    }
  }
}

test "from anywhere, a hint for each lid is enough, and there are none after that" (
  steps: List<Step>,
) {
  var board = board_after(steps)
  for _ in 0..4 { _ = board.hint() }
  expect board.is_solved()
  expect board.hint() is none
}
