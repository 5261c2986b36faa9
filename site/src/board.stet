// A puzzle in play: which lids are on the pot, in what order, and how each is turned.
import ./bands { Band, Utterance, band_count }
import ./hearing
import ./lids { Lid, losses_through }
import ./puzzle {
  Puzzle, Setting, bite, is_answer, is_plainly_wrong, is_setting, lids_between, says, stack_for,
  total_bite, utter,
}
import ./vowels

// `clicks` counts every sector that a lid has been turned by, so that its picture can go on round
// the way that it was going.
pub data Position { is_on_pot: Bool = false, clicks: Int = 0 }

// A lid is known by its index in the puzzle.
pub type Board {
  pub readonly puzzle: Puzzle,
  pub readonly positions: List<Position>,
  pub readonly order: List<Int>,
}
  claim @positions.size == @puzzle.lids.size
  // No lid is ever lost or doubled.
  claim is_permutation(@order, range_list(0, @positions.size))

pub fn Board.new(puzzle: Puzzle) -> Board {
  claim result.puzzle == puzzle and every position in result.positions { position == Position {} }

  count = puzzle.lids.size
  Board {
    puzzle,
    positions: List.filled(count, Position {}),
    order: List.filled_by(count, id => id),
  }
}

// A board whose lids stand as they're told, if that names each of them just once.
pub fn Board.arranged(puzzle: Puzzle, positions: List<Position>, order: List<Int>) -> Board? {
  claim (result is not none)
    == (positions.size == puzzle.lids.size and is_permutation(order, range_list(0, positions.size)))
  claim if result is some(board) {
    board.puzzle == puzzle and board.positions == positions and board.order == order
  }

  if positions.size != puzzle.lids.size { return none }
  if order.sorted() != List.filled_by(positions.size, id => id) { return none }
  Board { puzzle, positions, order }
}

// The lids on the pot, from the top of the stack down.
pub fn Board.on_pot(self) -> List<Int> {
  claim is_permutation(
    result,
    range_list(0, @positions.size).filter(id => @positions[id].is_on_pot),
  )

  @order.filter(id => @positions[id].is_on_pot)
}

pub fn Board.on_shelf(self) -> List<Int> {
  claim is_permutation(
    result,
    range_list(0, @positions.size).filter(id => not @positions[id].is_on_pot),
  )

  @order.filter(id => not @positions[id].is_on_pot)
}

// A lid as it's drawn.
pub fn Board.lid(self, id: Int) -> Lid {
  claim result.sectors == @puzzle.lids[id].sectors and result.turn == @positions[id].clicks

  Lid { ..@puzzle.lids[id], turn: @positions[id].clicks }
}

fn Board.setting(self) -> Setting {
  claim is_setting(result, @puzzle.lids.size, @puzzle.word.size)

  @positions.map(position => {
    if position.is_on_pot { some(position.clicks.floor_mod(@puzzle.word.size)) } else { none }
  })
}

fn Board.stack(self) -> List<Lid> { stack_for(@puzzle.lids, @setting()) }

// What the mud says through the lids as they are.
pub fn Board.attempt(self) -> Utterance {
  claim result.size == @puzzle.word.size

  // It's the sum of just the lids that are shown on the pot, as they're shown turned.
  claim every blurp, losses in result {
    every band in 0..band_count {
      losses[band] == @on_pot().sum(id => shown_notch(self, id, blurp, band))
    }
  } by {
    setting_is_as_shown(self, blurp, band)
  }

  utter(@stack(), @puzzle.word.size)
}

// The notch that a lid's rim shows under one band of a blurp.
pub spec fn shown_notch(board: Board, id: Int, blurp: Int, band: Band) -> Int {
  if not 0 <= id < board.positions.size { return 0 }
  lid = board.lid(id)
  lid.sectors[(blurp - lid.turn).floor_mod(lid.sectors.size)][band]
}

// The sound goes through the lids in the order of their ids, and the picture in that of the stack.
proof fn setting_is_as_shown(board: Board, blurp: Int, band: Band) {
  require 0 <= blurp < board.puzzle.word.size
  claim total_bite(board.puzzle.lids, board.setting(), blurp, band)
    == board.on_pot().sum(id => shown_notch(board, id, blurp, band))

  ids = range_list(0, board.positions.size)
  sum_same(
    ids,
    id => bite(board.puzzle.lids[id], board.setting()[id], blurp, band),
    id => if board.positions[id].is_on_pot { shown_notch(board, id, blurp, band) } else { 0 },
  )
  filter_sum(ids, id => board.positions[id].is_on_pot, id => shown_notch(board, id, blurp, band))
}

pub fn Board.is_solved(self) -> Bool {
  claim result == (@attempt() == vowels.pronounce(@puzzle.word))

  // Nobody is told that they're wrong unless there's a blurp in which they could hear why.
  claim result
    or any blurp, vowel in @puzzle.word { hearing.can_tell_apart(@attempt()[blurp], vowel.losses) }

  // The puzzle is fair, so a setting that doesn't say the word is plainly wrong.
  prove says(@stack(), @puzzle.word) or is_plainly_wrong(@stack(), @puzzle.word)
  prove every blurp in 0..@puzzle.word.size { @attempt()[blurp] == losses_through(@stack(), blurp) }

  says(@stack(), @puzzle.word)
}

// The mud answers every move but such a turn.
pub fn Board.differs_only_by_turns_on_shelf(self, other: Board) -> Bool {
  @order == other.order
    and @setting() == other.setting()
    and @on_pot().all(id => @positions[id] == other.positions[id])
}

// Turns a lid clockwise, or the other way if `clicks` is negative.
pub fn Board.turn(edit self, id: Int, clicks: Int) {
  claim @puzzle == old @puzzle and @order == old @order
  claim @positions == (old @positions).with_item_at(id, Position {
    ..old @positions[id],
    clicks: old @positions[id].clicks + clicks,
  })

  @positions[id].clicks += clicks
}

// Puts a lid on the pot or the shelf, just above another one, or else at the bottom.
pub fn Board.move(edit self, id: Int, is_on_pot: Bool, above: Int?) {
  claim @puzzle == old @puzzle
  claim @positions
    == (old @positions).with_item_at(id, Position { ..old @positions[id], is_on_pot })

  // Changing only the order of the lids doesn't change the sound.
  claim if old @positions[id].is_on_pot == is_on_pot { @attempt() == old @attempt() }

  @positions[id].is_on_pot = is_on_pot
  @order.remove(@order.find(id) else panic("every lid is in the order"))
  @order.insert(@order.find_where(other => other == above) else @order.size, id)
}

// Moves a lid from the shelf to the top of the stack, or from the stack to the top of the shelf.
pub fn Board.toggle(edit self, id: Int) {
  claim @puzzle == old @puzzle
  claim @positions == (old @positions).with_item_at(id, Position {
    ..old @positions[id],
    is_on_pot: not old @positions[id].is_on_pot,
  })

  @move(id, not @positions[id].is_on_pot, @order.first_where(other => other != id))
}

// Puts one lid as the nearest right answer has it, and returns that lid.
pub fn Board.hint(edit self) -> Int? {
  claim @puzzle == old @puzzle and (result is none) == old @is_solved()
  claim if result is some(id) {
    nearest = @puzzle.nearest_answer(old @setting())
    old @setting()[id] != nearest[id]
      and @setting() == (old @setting()).with_item_at(id, nearest[id])
  }

  // A hint is never wasted: it leaves the board nearer to a right answer than it was to any.
  claim if result is not none {
    any goal: Setting {
      is_answer(@puzzle.lids, goal, @puzzle.word) and every other: Setting {
        if is_answer(@puzzle.lids, other, @puzzle.word) {
          lids_between(@setting(), goal) < lids_between(old @setting(), other)
        }
      }
    }
  }

  if @is_solved() { return none }
  setting = @setting()
  answer = @puzzle.nearest_answer(setting)

  // These show that the search below always finds a lid.
  prove setting != answer
  prove every other in 0..setting.size { @order.has(other) }

  id = try @order.first_where(other => setting[other] != answer[other])
  place = answer[id]
  if @positions[id].is_on_pot != (place is not none) { @toggle(id) }
  if place is some(turn) {
    @turn(id, (turn - @positions[id].clicks).floor_mod(@puzzle.word.size))

    // Without this step, the proof needs a long search.
    prove @positions[id].clicks.floor_mod(@puzzle.word.size) == turn
  }

  proof one_lid_nearer(setting, @setting(), answer, id)

  // No answer was nearer than this one, and it's now nearer still.
  prove every other: Setting {
    if is_answer(@puzzle.lids, other, @puzzle.word) {
      lids_between(@setting(), answer) < lids_between(setting, other)
    }
  }

  id
}

proof fn one_lid_nearer(from: Setting, to: Setting, goal: Setting, id: Int) {
  require from.size == goal.size and 0 <= id < from.size
  require from[id] != goal[id] and to == from.with_item_at(id, goal[id])
  claim lids_between(to, goal) == lids_between(from, goal) - 1

  count_differs_at(range_list(0, from.size), id, i => from[i] != goal[i], i => to[i] != goal[i])
}
