// A one-time upgrade. An older page saved its stacks with no `moved_since`, and kept one list of
// the made-up puzzles' keys instead, from the one that was last moved in.
import json
import ./entries { Entry }

const list_key = "stack/latest"

// If the list is there and can be read, this gives each of that page's stacks its count. It saves
// nothing, since they're about to be written back anyway.
pub fn fill_in_counts(edit others: List<Entry>, kept: [Text]) {
  claim others.size == (old others).size
  claim every i, entry in old others { others[i].key == entry.key }

  // A stack that has a count of its own is left as it is.
  claim every i, entry in old others {
    if entry.stack?.moved_since is not none { others[i] == entry }
  }

  text = Storage.get(:local, list_key) else return
  latest = json.try_decode<List<Text>>(text) else return
  for edit entry in others {
    if entry.stack?.moved_since is none { entry.set_count(ahead_of(entry.key, latest, kept)) }
  }
}

pub fn remove() { _ = Storage.set(:local, list_key, none) }

// Only the stacks that are clearly ahead of this one count, so a key that's missing from the list,
// or is there twice, keeps a stack longer.
fn ahead_of(key: Str, latest: [Text], kept: [Text]) -> List<Text> {
  place = latest.find(key) else 0
  kept.filter(other => latest[..place].has(other) and not latest[place..].has(other))
}
