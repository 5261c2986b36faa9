// Which made-up puzzles keep their stacks, whatever happens to the browser's storage meanwhile.
import json
import page
import ./board { Board }
import ./challenges { Challenge, read_code }
import ./cutter { cut_puzzle }
import ./keeping { forget, keep, recall }
import ./stacks { start_from }

with Storage = page.FakeStorage.new()

type Seed = Int where 0 <= it < 14
type Damage = deleted | garbled | cut_short | list_reversed | digit_changed(u8) | copy_of(u8)
type Step = move(Seed) | start_again(Seed) | damage(u8, Damage)

fn made_up(seed: Int) -> Challenge { read_code("oo-ah.2.0.{seed}") else panic("a good link") }

fn stack_key(seed: Int) -> Text { "stack/made-up/oo-ah.2.0.{seed}" }

// Any board will do for any link, since `keep` doesn't compare them.
fn half_finished() -> Board {
  var board = Board(cut_puzzle(made_up(0).recipe()) else panic("no fair puzzle was found"))
  board.toggle(0)
  board
}

fn comes_back(seed: Int, board: Board) -> Bool {
  start_from(recall(made_up(seed)), board.puzzle, false).board == board
}

fn damaged(text: Str, damage: Damage, keys: [Text]) -> Text? {
  match damage {
    :deleted => none
    :garbled => "mud"
    :cut_short => text.first_bytes(max(text.size - 1, 0))
    :list_reversed => json.encode((json.try_decode<List<Text>>(text) else []).reversed())
    :digit_changed(digit) => text.replace("{digit % 10}", "{digit / 10 % 10}")
    :copy_of(other) => Storage.get(:local, keys[other % keys.size])
  }
}

// The model is the last ten puzzles that were moved in and not started again, as if nothing had
// been damaged. The first moves fill those ten places, and the last ones push everything out.
test "the last ten keep their stacks, and damage costs none but the one that it's in" (
  steps: List<Step>,
) {
  board = half_finished()
  moves = List.filled_by(14, i => Step.move(Seed(i * 5 % 14)))
  var latest = List<Int>(), damaged_keys = Set<Text>(), has_had_damage = false
  for step in moves[4..] + steps + moves {
    match step {
      :move(seed) => {
        keep(made_up(seed), board, :by_ear)
        latest.retain(other => other != seed)
        latest.insert(0, seed)
        latest.truncate(10)
        _ = damaged_keys.swap_remove(stack_key(seed))
      }
      :start_again(seed) => {
        forget(made_up(seed))
        latest.retain(other => other != seed)
      }
      :damage(which, damage) => {
        keys = Storage.keys(:local)
        if keys.is_empty() { continue }
        key = keys[which % keys.size]
        _ = Storage.set(:local, key, damaged(Storage.get(:local, key) else "", damage, keys))
        damaged_keys.add(key)
        has_had_damage = true
      }
    }

    expect latest.filter(
      seed => not damaged_keys.has(stack_key(seed)) and not comes_back(seed, board)
    ) == []
    if not has_had_damage {
      expect Storage.keys(:local).count(key => key.starts_with("stack/made-up/")) == latest.size
    }
  }

  expect Storage.keys(:local).count(key => key.starts_with("stack/made-up/")) == 10
}
