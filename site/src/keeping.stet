// Keeps half-finished stacks in the browser. Each has a key of its own, so that neither damage to
// one nor another tab's move can cost another. Lids are set from it only as a puzzle opens, so no
// tab moves another's.
import json
import ./board { Board }
import ./challenges { Challenge }
import ./entries
import ./medals { Medal }
import ./old_list
import ./pushing_out
import ./stacks { Stack, is_half_finished, stack_of }

const made_up_prefix = "stack/made-up/"

// A lesson goes by its name, as its medal does, so that lessons can be added or reordered.
fn key_for(challenge: Challenge) -> Text {
  claim result.starts_with("stack/")
  claim if challenge is :custom(_) { result.starts_with("stack/made-up/") }

  match challenge {
    :lesson(lesson) => "stack/lesson/{lesson.name}"
    :custom(_) => "{made_up_prefix}{challenge.code()}"
  }
}

pub fn recall(challenge: Challenge) -> Stack? { entries.read(key_for(challenge))?.stack }

pub fn keep(challenge: Challenge, board: Board, medal: Medal) {
  // Whatever has been saved, a move can't touch the stars, the switches or another lesson's stack.
  claim before Storage.set(_, key, value) {
    key == key_for(challenge)
      or ((key == "stack/latest" or key.starts_with("stack/made-up/")) and value is none)
  }

  claim before Storage.set_if_unchanged(_, key, _, _) { key.starts_with("stack/made-up/") }

  is_kept = is_half_finished(board)
    and Storage.set(:local, key_for(challenge), json.encode(stack_of(board, medal)))

  // An older stack would come back as if it were the one that was left.
  if not is_kept { return forget(challenge) }
  if challenge is :custom(_) { count_move_in(key_for(challenge)) }
}

fn count_move_in(moved: Str) {
  // Another puzzle's stack is written back with the lids and the stars that it had.
  claim before Storage.set_if_unchanged(_, _, text, written) {
    json.try_decode<Stack>(text else "") is some(stack)
      and any since: List<Text>? { json.spells(written, Stack { ..stack, moved_since: since }) }
  }

  kept = Storage.keys(:local).filter(key => key.starts_with(made_up_prefix))
  var others = kept.filter(key => key != moved).filter_map(key => entries.read(key))
  old_list.fill_in_counts(edit others, kept)
  prove every entry in others { entry.key.starts_with("stack/made-up/") }
  pushing_out.age(others, moved, kept)
  old_list.remove()
}

// Seeing the curves is no move, so the stack that's kept stays, even if it's another tab's.
pub fn note_curves(challenge: Challenge) {
  entry = entries.read(key_for(challenge)) else return
  stack = entry.stack else return
  medal = stack.medal.after_curves()
  if medal != stack.medal { entry.write_back(Stack { ..stack, medal }) }
}

pub fn forget(challenge: Challenge) { entries.remove(key_for(challenge)) }
