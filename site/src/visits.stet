// A visit to a puzzle, which lasts from when it opens until it's left or started again.
import ./history { History }
import ./medals { Help, Medal }
import ./stacks { Start, is_half_finished }

pub type Visit {
  pub readonly history: History,
  pub readonly help: Help,

  // Whether these lids came back from an earlier visit, and haven't been moved since.
  pub readonly is_as_left: Bool,

  // The medal for this puzzle, which is settled when it's first solved.
  pub readonly earned: Medal? = none,

  // The lid that a hint has just placed.
  pub readonly hinted_lid: Int? = none,
}

// `turn_further` carries on the last move, as a drag does after its first click.
pub type Move =
  | turn(id: Int, clicks: Int)
  | turn_further(id: Int, clicks: Int)
  | toggle(id: Int)
  | place(id: Int, is_on_pot: Bool, above: Int?)
  | hint

pub fn Visit.new(start: Start) -> Visit {
  Visit {
    history: History(start.board),
    help: start.help,
    is_as_left: is_half_finished(start.board),
  }
}

pub fn Visit.make(edit self, move: Move) {
  var next = copy @history.board, hinted: Int? = none
  match move {
    :turn(id, clicks) | :turn_further(id, clicks) => next.turn(id, clicks)
    :toggle(id) => next.toggle(id)
    :place(id, is_on_pot, above) => next.move(id, is_on_pot, above)
    :hint => {
      hinted = next.hint()
      @help.note(:hint)
    }
  }

  if move is :turn_further(_, _) { @history.extend(next) } else { @history.advance(next) }
  @note_move(hinted)
}

pub fn Visit.undo(edit self) {
  require @history.can_undo()

  @history.undo()
  @note_move(none)
}

fn Visit.note_move(edit self, hinted: Int?) {
  is_solved = @history.board.is_solved()
  @help.note(:move)
  @is_as_left = false
  @hinted_lid = if is_solved { none } else { hinted }
  if is_solved and @earned is none { @earned = @help.medal() }
}

pub fn Visit.switch_curves(edit self, is_on: Bool) { @help.note(:switch_curves(is_on)) }
