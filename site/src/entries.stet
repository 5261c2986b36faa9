// Reads a stack from the browser's storage, and writes it back.
import json
import ./stacks { Stack }

// `text` is what was under the key when it was read. `stack` is none if that's damaged.
pub type Entry { pub readonly key: Text, text: Text, pub readonly stack: Stack? }
  // The stack is the one that was read, though it may have been given a count since.
  claim if @stack is some(stack) {
    json.try_decode<Stack>(@text) is some(saved)
      and Stack { ..stack, moved_since: saved.moved_since } == saved
  }

pub fn read(key: Str) -> Entry? {
  text = try Storage.get(:local, key)
  Entry { key, stack: json.try_decode<Stack>(text), text }
}

// This changes only the copy that was read, and saves nothing.
pub fn Entry.set_count(edit self, moved_since: List<Text>) {
  if edit @stack is some(stack) { stack.moved_since = moved_since }
}

// If another tab has saved a stack here since this one was read, that's the one that stays.
pub fn Entry.write_back(self, edited: Stack) {
  _ = Storage.set_if_unchanged(:local, @key, @text, json.encode(edited))
}

pub fn remove(key: Str) { _ = Storage.set(:local, key, none) }
