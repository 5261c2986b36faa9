// A puzzle in play: which lids are on the pot, in what order, and how each is turned.
import ./bands { Utterance }
import ./hearing
import ./lids { Lid }
import ./puzzle { Puzzle, Setting, is_plainly_wrong, is_setting, says, stack_for, utter }
import ./vowels

// `clicks` counts every sector that a lid has been turned by, so that its picture can go on round
// the way that it was going.
pub data Position { is_on_pot: Bool = false, clicks: Int = 0 }

// A lid is known by its index in the puzzle.
pub type Board {
  pub readonly puzzle: Puzzle,
  pub readonly positions: List<Position>,
  order: List<Int>,
}
  claim @positions.size == @puzzle.lids.size

pub fn Board.new(puzzle: Puzzle) -> Board {
  count = puzzle.lids.size
  Board {
    puzzle,
    positions: List.filled(count, Position {}),
    order: List.filled_by(count, id => id),
  }
}

// The lids on the pot, from the top of the stack down.
pub fn Board.on_pot(self) -> List<Int> { @order.filter(id => @positions[id].is_on_pot) }

pub fn Board.on_shelf(self) -> List<Int> { @order.filter(id => not @positions[id].is_on_pot) }

pub fn Board.lid(self, id: Int) -> Lid { Lid { ..@puzzle.lids[id], turn: @positions[id].clicks } }

fn Board.setting(self) -> Setting {
  claim is_setting(result, @puzzle.lids.size, @puzzle.word.size)

  @positions.map(position => {
    if position.is_on_pot { some(position.clicks.floor_mod(@puzzle.word.size)) } else { none }
  })
}

fn Board.stack(self) -> List<Lid> { stack_for(@puzzle.lids, @setting()) }

// What the mud says through the lids as they are.
pub fn Board.attempt(self) -> Utterance { utter(@stack(), @puzzle.word.size) }

pub fn Board.is_solved(self) -> Bool {
  claim result == (@attempt() == vowels.pronounce(@puzzle.word))

  // Nobody is told that they're wrong unless there's a blurp in which they could hear why.
  claim result
    or any blurp, vowel in @puzzle.word { hearing.can_tell_apart(@attempt()[blurp], vowel.losses) }

  says(@stack(), @puzzle.word)
}

// Turns a lid clockwise, or the other way if `clicks` is negative.
pub fn Board.turn(edit self, id: Int, clicks: Int) { @positions[id].clicks += clicks }

// Puts a lid on the pot or the shelf, just above another one, or else at the bottom.
pub fn Board.move(edit self, id: Int, is_on_pot: Bool, above: Int?) {
  // Changing only the order of the lids doesn't change the sound.
  claim if old @positions[id].is_on_pot == is_on_pot { @attempt() == old @attempt() }

  @positions[id].is_on_pot = is_on_pot
  @order.retain(other => other != id)
  @order.insert(@order.find_where(other => other == above) else @order.size, id)
}

// Moves a lid from the shelf to the top of the stack, or from the stack to the top of the shelf.
pub fn Board.toggle(edit self, id: Int) {
  @move(id, not @positions[id].is_on_pot, @order.first_where(other => other != id))
}

// Puts one lid as the solution has it, and returns that lid.
pub fn Board.hint(edit self) -> Int? {
  if @is_solved() { return none }
  setting = @setting()
  id = try @order.first_where(other => setting[other] != @puzzle.solution[other])
  place = @puzzle.solution[id]
  if @positions[id].is_on_pot != (place is not none) { @toggle(id) }
  if place is some(turn) {
    @turn(id, (turn - @positions[id].clicks).floor_mod(@puzzle.word.size))
  }

  id
}
