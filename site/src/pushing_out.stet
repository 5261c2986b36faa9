// Only the ten made-up puzzles that were last moved in keep their stacks. Each stack has its own
// count of the others that have been moved in since, so that no damage elsewhere can age it.
import ./entries { Entry }
import ./stacks { Stack }

const most_made_up = 10

// Counts a move in the puzzle whose key is `moved` against each of the other stacks. One that's
// pushed out, or can't be read, is cleared away.
pub fn age(others: [Entry], moved: Str, kept: [Text]) {
  for entry in others {
    if entry.stack is some(stack) and after_move(stack, moved, kept) is some(aged) {
      entry.write_back(aged)
    } else {
      entries.remove(entry.key)
    }
  }
}

// A stack after a move in another puzzle, or none if that pushes it out. `kept` has the keys of
// those that have stacks, since the rest take up no place.
fn after_move(stack: Stack, moved: Str, kept: [Text]) -> Stack? {
  spec before = stack.moved_since else []

  // It goes when this is the tenth puzzle with a stack to be moved in since, and only then.
  claim (result is none) == (before.count(key => key != moved and kept.has(key)) >= 9)

  // Whatever else is kept, a stack is safe until it has seen nine others.
  claim if before.size < 9 { result is not none }

  // One that stays has the same lids and stars, and counts just the puzzles that it should.
  claim if result is some(aged) {
    Stack { ..aged, moved_since: stack.moved_since } == stack
      and aged.moved_since is some(after)
      and every key: Text {
        after.has(key) == (key == moved or (before.has(key) and kept.has(key)))
      }
  }

  var since = stack.counted().filter(key => key != moved and kept.has(key))
  since.push(moved)
  if since.size < most_made_up { Stack { ..stack, moved_since: since } } else { none }
}
