// A half-finished stack, as it's kept between visits to its puzzle.
import json { Json }
import ./board { Board, Position }
import ./medals { Help, Medal }
import ./puzzle { Puzzle }

pub const most_made_up = 10

// `turn` leaves out whole laps.
pub data Place { is_on_pot: Bool, turn: Int }

// `notches` says which lids this is a stack of, since a lesson may be given new ones. `medal` is
// the best that it can still earn, so that a reload wins no star back.
pub data Stack { notches: List<List<Int>>, places: List<Place>, order: List<Int>, medal: Medal }

pub Stack is Json { is_saved = true }

// How a puzzle stands before the first move of a visit.
pub data Start { board: Board, help: Help }

pub fn start_from(kept: Stack?, puzzle: Puzzle, shows_curves: Bool) -> Start {
  if kept is some(stack) and stack.board_for(puzzle) is some(board) {
    Start { board, help: Help.resumed(stack.medal, shows_curves) }
  } else {
    Start { board: Board(puzzle), help: Help(shows_curves) }
  }
}

pub fn stack_of(board: Board, medal: Medal) -> Stack {
  Stack { notches: notches_of(board.puzzle), places: places_on(board), order: board.order, medal }
}

// The board that this stack was taken from, unless it's damaged or is another puzzle's.
fn Stack.board_for(self, puzzle: Puzzle) -> Board? {
  if @notches != notches_of(puzzle) { return none }
  if not @places.all(place => 0 <= place.turn < puzzle.word.size) { return none }
  positions = @places.map(place => Position { is_on_pot: place.is_on_pot, clicks: place.turn })
  board = try Board.arranged(puzzle, positions, @order)
  if is_half_finished(board) { board } else { none }
}

// A board that's solved, or stands as it was dealt, has nothing to keep.
pub fn is_half_finished(board: Board) -> Bool {
  dealt = Board(board.puzzle)
  not board.is_solved() and (board.order != dealt.order or places_on(board) != places_on(dealt))
}

// Which of the made-up puzzles that have stacks go on keeping them after a move in one, latest
// first. `latest` is the answer from the last move, which may be damaged or out of date. So it only
// puts the others in order, and any that it leaves out come last.
pub fn latest_after(moved: Str, latest: [Text], kept: [Text]) -> List<Text> {
  var others = kept.filter(key => key != moved)
  others.sort_by(key => latest.find(key) else latest.size)
  others.truncate(most_made_up - 1)
  others.insert(0, moved)
  others
}

fn places_on(board: Board) -> List<Place> {
  board.positions.map(position => Place {
    is_on_pot: position.is_on_pot,
    turn: position.clicks.floor_mod(board.puzzle.word.size),
  })
}

fn notches_of(puzzle: Puzzle) -> List<List<Int>> {
  puzzle.lids.map(lid => lid.sectors.flat_map(sector => sector.map(notch => Int(notch))))
}
