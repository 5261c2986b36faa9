// Keeps half-finished stacks in the browser. Each has a key of its own, so that neither damage to
// one nor another tab's move can cost another. They're read only as a puzzle opens, so no tab moves
// another's lids.
import json
import ./board { Board }
import ./challenges { Challenge }
import ./puzzle { Puzzle }
import ./stacks { Stack, is_half_finished, stack_of }

// A lesson goes by its name, as its medal does, so that lessons can be added or reordered.
fn key_for(challenge: Challenge) -> Text {
  match challenge {
    :lesson(lesson) => "stack/lesson/{lesson.name}"
    :custom(_) => "stack/made-up/{challenge.code()}"
  }
}

pub fn recall(challenge: Challenge, puzzle: Puzzle) -> Board? {
  text = try Storage.get(:local, key_for(challenge))
  (try json.try_decode<Stack>(text)).board_for(puzzle)
}

pub fn keep(challenge: Challenge, board: Board) {
  is_kept = is_half_finished(board)
    and Storage.set(:local, key_for(challenge), json.encode(stack_of(board)))

  // An older stack would come back as if it were the one that was left.
  if not is_kept { forget(challenge) }
}

pub fn forget(challenge: Challenge) { _ = Storage.set(:local, key_for(challenge), none) }
