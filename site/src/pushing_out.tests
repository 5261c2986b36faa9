// Which made-up puzzles keep their stacks, whatever happens to the browser's storage meanwhile.
import json
import page
import test_tabs { BrowserTab, open_tab }
import ./board { Board }
import ./challenges { Challenge, read_code }
import ./cutting { puzzle_for }
import ./keeping { forget, keep, recall }
import ./reading { has_note, on_pot }
import ./stacks { start_from }

fn link(seed: Int) -> Text { "/?puzzle=oo-ah-ee.3.1.{seed}" }

fn turn_a_lid_in_each(tab: BrowserTab, first_seed: Int, last_seed: Int) {
  for seed in first_seed..=last_seed {
    tab.visit(link(seed))
    tab.click("Turn Copper right")
  }
}

fn has_stack(tab: BrowserTab, seed: Int) -> Bool {
  tab.visit(link(seed))
  has_note(tab)
}

test "the ten made-up puzzles that were last moved in keep their stacks, and opening one is no move"
    with test_tabs {
  set_time_limit(120s)
  tab = open_tab("/?puzzle=13")
  tab.click("Stack Straw")
  tab.visit(link(7))
  tab.click("Stack Plum")
  expect not has_stack(tab, 8) and on_pot(tab) == []
  turn_a_lid_in_each(tab, 11, 19)
  expect has_stack(tab, 7) and on_pot(tab) == ["Plum"]
  turn_a_lid_in_each(tab, 20, 20)
  expect not has_stack(tab, 7) and on_pot(tab) == []
  for seed in 11..=20 { expect has_stack(tab, seed) }
  tab.visit("/?puzzle=13")
  expect on_pot(tab) == ["Straw"]
}

test "another move, from any tab, makes a made-up puzzle the latest again" with test_tabs {
  set_time_limit(120s)
  (tab, other) = (open_tab("/"), open_tab(link(11)))
  turn_a_lid_in_each(tab, 11, 20)
  other.click("Stack Plum")
  turn_a_lid_in_each(tab, 21, 21)
  expect has_stack(tab, 11) and not has_stack(tab, 12) and has_stack(tab, 13)
}

test "a lesson, or a made-up puzzle with nothing to keep, takes no place among the ten"
    with test_tabs {
  set_time_limit(120s)
  tab = open_tab("/")
  turn_a_lid_in_each(tab, 11, 20)
  tab.click("Start again")
  tab.visit(link(7))
  while tab.is_enabled("Hint") { tab.click("Hint") }
  turn_a_lid_in_each(tab, 21, 21)
  tab.visit(link(22))
  tab.click("Start again")
  tab.visit("/?puzzle=2")
  tab.click("Stack Copper")
  expect has_stack(tab, 11) and not has_stack(tab, 20) and not has_stack(tab, 7)
}

test "a damaged stack, or an older page's list that's garbled or names other keys, loses no other"
    with test_tabs {
  set_time_limit(120s)
  tab = open_tab("/")
  turn_a_lid_in_each(tab, 11, 13)
  strangers = List.filled_by(12, seed => "stack/made-up/oo-ah.1.0.{seed}")
  others: List<Text> = ["curves", "stack/lesson/why"]
  tab.click("Curves")
  tab.store(:local, "stack/latest", each("mud", json.encode(strangers + others)))
  tab.store(:local, "stack/made-up/oo-ah-ee.3.1.12", "mud")
  turn_a_lid_in_each(tab, 14, 14)
  expect [11, 12, 13, 14].filter(seed => has_stack(tab, seed)) == [11, 13, 14]
  expect not tab.is_checked("Curves")
}

test "with ten stacks, moves in three more puzzles push out just the three oldest" with test_tabs {
  set_time_limit(120s)
  tab = open_tab("/")
  for seed in 11..=20 {
    tab.visit(link(seed))
    tab.click("Stack Copper")
  }

  turn_a_lid_in_each(tab, 1, 3)
  for seed in 1..=3 { expect has_stack(tab, seed) }
  for seed in 14..=20 { expect has_stack(tab, seed) and on_pot(tab) == ["Copper"] }
  for seed in 11..=13 { expect not has_stack(tab, seed) }
}

// The tests from here on need no page, and call keeping.stet with a fake storage.

type Seed = Int where 0 <= it < 14
type Damage = deleted | garbled | cut_short | list_reversed | digit_changed(u8) | copy_of(u8)
type Step = move(Seed) | start_again(Seed) | damage(u8, Damage)

pub fn made_up(seed: Int) -> Challenge { read_code("oo-ah.2.0.{seed}") else panic("a good link") }

pub fn stack_key(seed: Int) -> Text { "stack/made-up/oo-ah.2.0.{seed}" }

// Any board will do for any link, since `keep` doesn't compare them.
pub fn half_finished() -> Board {
  var board = Board(puzzle_for(made_up(0).recipe()))
  board.toggle(0)
  board
}

pub fn comes_back(seed: Int, board: Board) -> Bool {
  start_from(recall(made_up(seed)), board.puzzle, false).board == board
}

fn damaged(text: Str, damage: Damage, keys: [Text]) -> Text? {
  match damage {
    :deleted => none
    :garbled => "mud"
    :cut_short => text.first_bytes(max(text.size - 1, 0))
    :list_reversed => json.encode((json.try_decode<List<Text>>(text) else []).reversed())
    :digit_changed(digit) => text.replace("{digit % 10}", "{digit / 10 % 10}")
    :copy_of(other) => Storage.get(:local, keys[other % keys.size])
  }
}

// The model is the last ten puzzles that were moved in and not started again, as if nothing had
// been damaged. The first moves fill those ten places, and the last ones push everything out.
test "the last ten keep their stacks, and damage costs none but the one that it's in" (
  steps: List<Step>,
) with Storage = page.FakeStorage.new() {
  board = half_finished()
  moves = List.filled_by(14, i => Step.move(Seed(i * 5 % 14)))
  var latest = List<Int>(), damaged_keys = Set<Text>(), has_had_damage = false
  for step in moves[4..] + steps + moves {
    match step {
      :move(seed) => {
        keep(made_up(seed), board, :by_ear)
        latest.retain(other => other != seed)
        latest.insert(0, seed)
        latest.truncate(10)
        _ = damaged_keys.swap_remove(stack_key(seed))
      }
      :start_again(seed) => {
        forget(made_up(seed))
        latest.retain(other => other != seed)
      }
      :damage(which, damage) => {
        keys = Storage.keys(:local)
        if keys.is_empty() { continue }
        key = keys[which % keys.size]
        _ = Storage.set(:local, key, damaged(Storage.get(:local, key) else "", damage, keys))
        damaged_keys.add(key)
        has_had_damage = true
      }
    }

    expect latest.filter(
      seed => not damaged_keys.has(stack_key(seed)) and not comes_back(seed, board)
    ) == []
    if not has_had_damage {
      expect Storage.keys(:local).count(key => key.starts_with("stack/made-up/")) == latest.size
    }
  }

  expect Storage.keys(:local).count(key => key.starts_with("stack/made-up/")) == 10
}
