// A board, and how it stood before each of the moves that can still be taken back.
import ./board { Board }

pub type History { pub readonly board: Board, start: Board, past: List<Board> = [] }
  claim every earlier in @past { earlier.puzzle == @board.puzzle }
  // Undoing every move leads back to the start, which is the deal or the stack that came back.
  claim (@past.first() else @board) == @start

pub fn History.new(start: Board) -> History {
  claim result.board == start and result.start == start and not result.can_undo()

  History { board: start, start }
}

pub fn History.can_undo(self) -> Bool { not @past.is_empty() }

// Makes a move, which leaves the board as `next`.
pub fn History.advance(edit self, next: Board) {
  require next.puzzle == @board.puzzle
  claim @board == next and @start == old @start and @past == old @past + [old @board]

  @past.push(@board)
  @board = next
}

// Carries on the last move, as a drag does. One that ends up where it began is no move after all.
pub fn History.extend(edit self, next: Board) {
  require next.puzzle == @board.puzzle
  claim @board == next and @start == old @start
  claim if (old @past).last() is some(before) {
    old @past == if before == next { @past + [before] } else { @past }
  }

  before = @past.last() else return @advance(next)
  if before == next { _ = @past.pop() }
  @board = next
}

pub fn History.undo(edit self) {
  claim @start == old @start
  claim if old @can_undo() { @past + [@board] == old @past } else { self == old self }

  @board = @past.pop() else return
}
