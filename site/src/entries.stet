// Reads a stack from the browser's storage, and writes it back.
import json
import ./stacks { Stack }

// `text` is what was under the key when it was read. `stack` is none if that's damaged.
pub data Entry { key: Text, text: Text, stack: Stack? }

pub fn read(key: Str) -> Entry? {
  text = try Storage.get(:local, key)
  Entry { key, stack: json.try_decode<Stack>(text), text }
}

// If another tab has saved a stack here since this one was read, that's the one that stays.
pub fn Entry.write_back(self, edited: Stack) {
  _ = Storage.set_if_unchanged(:local, @key, @text, json.encode(edited))
}

pub fn remove(key: Str) { _ = Storage.set(:local, key, none) }
