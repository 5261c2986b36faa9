// A board, and how it stood before each of the moves that can still be taken back.
import ./board { Board }
import ./puzzle { Puzzle }

pub type History { pub readonly board: Board, past: List<Board> = [] }
  claim every earlier in @past { earlier.puzzle == @board.puzzle }
  // Undoing every move leads back to the lids as they were dealt.
  claim (@past.first() else @board) == Board(@board.puzzle)

pub fn History.new(puzzle: Puzzle) -> History {
  claim result.board == Board(puzzle) and not result.can_undo()

  History { board: Board(puzzle) }
}

pub fn History.can_undo(self) -> Bool { not @past.is_empty() }

// Makes a move, which leaves the board as `next`.
pub fn History.advance(edit self, next: Board) {
  require next.puzzle == @board.puzzle
  claim @board == next and @past == old @past + [old @board]

  @past.push(@board)
  @board = next
}

// Carries on the last move, as a drag does. One that ends up where it began is no move after all.
pub fn History.extend(edit self, next: Board) {
  require next.puzzle == @board.puzzle
  claim @board == next
  claim if (old @past).last() is some(before) {
    old @past == if before == next { @past + [before] } else { @past }
  }

  before = @past.last() else return @advance(next)
  if before == next { _ = @past.pop() }
  @board = next
}

pub fn History.undo(edit self) {
  claim if old @can_undo() { @past + [@board] == old @past } else { self == old self }

  @board = @past.pop() else return
}
