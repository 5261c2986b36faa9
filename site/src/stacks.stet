// A half-finished stack, as it's kept between visits to its puzzle.
import json { Json }
import ./board { Board, Position }
import ./lids { Sector }
import ./medals { Help, Medal }
import ./puzzle { Puzzle }

// `turn` leaves out whole laps.
pub data Place { is_on_pot: Bool, turn: Int }

// `notches` says which lids this is a stack of, since a lesson may be given new ones. `medal` is
// the best that it can still earn, so that a reload wins no star back.
pub data Stack {
  notches: List<List<Sector>>,
  places: List<Place>,
  order: List<Int>,
  medal: Medal,

  // This is the count that pushing_out.stet goes by. It's optional only for old_list.stet's sake.
  moved_since: List<Text>? = none,
}

pub Stack is Json { is_saved = true }

// The keys of the other made-up puzzles that have been moved in since this one was.
pub fn Stack.counted(self) -> List<Text> { @moved_since else [] }

// How a puzzle stands before the first move of a visit.
pub data Start { board: Board, help: Help }

pub fn start_from(kept: Stack?, puzzle: Puzzle, shows_curves: Bool) -> Start {
  claim result.board.puzzle == puzzle and result.help.shows_curves == shows_curves

  // However damaged it was, what was kept can't hand out a solved puzzle or a lid with a wild turn.
  claim result == Start { board: Board(puzzle), help: Help(shows_curves) }
    or not result.board.is_solved()
  claim every position in result.board.positions { 0 <= position.clicks < puzzle.word.size }

  if kept is some(stack) and stack.board_for(puzzle) is some(board) {
    Start { board, help: Help.resumed(stack.medal, shows_curves) }
  } else {
    Start { board: Board(puzzle), help: Help(shows_curves) }
  }
}

pub fn stack_of(board: Board, medal: Medal) -> Stack {
  Stack {
    notches: notches_of(board.puzzle),
    places: places_on(board),
    order: board.order,
    medal,
    moved_since: some([]),
  }
}

pub proof fn comes_back_as_it_was_left(left: Board, help: Help, shows_curves: Bool) {
  require is_half_finished(left)

  spec kept = json.try_decode<Stack>(json.encode(stack_of(left, help.medal())))
  spec start = start_from(kept, left.puzzle, shows_curves)
  claim stand_alike(start.board, left)

  // Leaving and coming back wins no star, and costs one only if the curves then show.
  claim start.help.medal().stars() == min(help.medal().stars(), if shows_curves { 2 } else { 3 })

  prove kept == stack_of(left, help.medal())
  proof suits_its_own_puzzle(left, help.medal())
}

proof fn suits_its_own_puzzle(left: Board, medal: Medal) {
  require is_half_finished(left)
  claim stack_of(left, medal).board_for(left.puzzle) is some(back) and stand_alike(back, left)

  spec stack = stack_of(left, medal)
  prove stack.places.all(place => 0 <= place.turn < left.puzzle.word.size)
  spec arranged = Board.arranged(left.puzzle, stack.positions(), left.order)
  prove arranged is some(back) and stand_alike(back, left)
  if arranged is some(back) {
    prove back.attempt() == left.attempt()
    prove is_half_finished(back)
  }
}

pub proof fn never_comes_back_to_other_lids(
  left: Board,
  medal: Medal,
  other: Puzzle,
  shows_curves: Bool,
) {
  require left.puzzle.lids.size != other.lids.size
    or any id, lid in other.lids { lid.sectors != left.puzzle.lids[id].sectors }
  claim start_from(stack_of(left, medal), other, shows_curves).board == Board(other)
}

// The same lids are on the pot and on the shelf, in the same order, each turned the same way.
spec fn stand_alike(first: Board, second: Board) -> Bool {
  first.puzzle == second.puzzle
    and first.order == second.order
    and every id, position in first.positions {
      position.is_on_pot == second.positions[id].is_on_pot
        and position.clicks.floor_mod(first.puzzle.word.size)
          == second.positions[id].clicks.floor_mod(first.puzzle.word.size)
    }
}

// The board that this stack was taken from, unless it's damaged or is another puzzle's.
fn Stack.board_for(self, puzzle: Puzzle) -> Board? {
  if @notches != notches_of(puzzle) { return none }
  if not @places.all(place => 0 <= place.turn < puzzle.word.size) { return none }
  board = try Board.arranged(puzzle, @positions(), @order)
  if is_half_finished(board) { board } else { none }
}

fn Stack.positions(self) -> List<Position> {
  @places.map(place => Position { is_on_pot: place.is_on_pot, clicks: place.turn })
}

// A board that's solved, or stands as it was dealt, has nothing to keep.
pub fn is_half_finished(board: Board) -> Bool {
  claim result == not (board.is_solved() or stand_alike(board, Board(board.puzzle)))

  dealt = Board(board.puzzle)
  not board.is_solved() and (board.order != dealt.order or places_on(board) != places_on(dealt))
}

fn places_on(board: Board) -> List<Place> {
  board.positions.map(position => Place {
    is_on_pot: position.is_on_pot,
    turn: position.clicks.floor_mod(board.puzzle.word.size),
  })
}

fn notches_of(puzzle: Puzzle) -> List<List<Sector>> { puzzle.lids.map(lid => lid.sectors) }
