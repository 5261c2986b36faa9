import random
import test_tabs { BrowserTab, css, open_tab, wait }
import ./listening { FakeSpeaker, played }
import ./playing { click_each, open_puzzle, solve }
import ./reading { layout, notches, on_pot, on_shelf }
import ./speaker { Speaker }
import ./synth

with test_tabs, Speaker = FakeSpeaker {}

fn saved_stars(tab: BrowserTab) -> List<Text> {
  tab.click("Lessons")
  stars = tab.texts(css(".lessons .stars"))
  tab.click("Close")
  stars
}

test "Undo goes back to the start but keeps the help, and Start again earns the stars afresh" {
  tab = open_tab("/?puzzle=2")
  tab.click("Curves")
  dealt = layout(tab)
  expect tab.is_disabled("Undo")
  click_each(tab, ["Turn Copper right", "Stack Copper", "Hint"])
  for _ in 0..3 { tab.click("Undo") }
  expect layout(tab) == dealt and on_pot(tab) == [] and tab.is_disabled("Undo")

  moves = ["Stack Copper", "Turn Cobalt right", "Stack Cobalt"]
  click_each(tab, moves)
  expect tab.texts(css(".victory .stars")) == ["★☆☆"]
  tab.click("Undo")
  expect tab.count(css(".victory")) == 0 and saved_stars(tab) == ["★☆☆"]

  tab.click("Start again")
  expect layout(tab) == dealt and tab.is_disabled("Undo")
  click_each(tab, moves)
  expect tab.texts(css(".victory .stars")) == ["★★★"] and saved_stars(tab) == ["★★★"]
}

test "each Undo restores the lids as they were shown before a random move" {
  set_time_limit(120s)
  number = each(4, 12, 16)
  tab = open_tab("/?puzzle={number}")
  titles = on_shelf(tab)
  var rng = random.new(number), shown = [layout(tab)].list()
  for _ in 0..40 {
    id = rng.below(titles.size)
    moves = [css("#toggle-{id}"), "Turn {titles[id]} left", "Turn {titles[id]} right", "Hint"]
    move = moves[rng.below(4)]
    if shown.size > 1 and rng.below(3) == 0 {
      tab.click("Undo")
      _ = shown.pop()
      expect layout(tab) == shown.last()
    } else if tab.is_enabled(move) {
      tab.click(move)
      shown.push(layout(tab))
    }
  }

  for earlier in reverse shown[..shown.size - 1] {
    tab.click("Undo")
    expect layout(tab) == earlier
  }

  expect tab.is_disabled("Undo")
}

test "Undo takes back a restack, and a lid that was dragged onto the pot" {
  tab = open_puzzle()
  tab.drag("Move Plum", css(".on-pot ul"))
  wait(1s)
  tab.click("Stack Copper")
  tab.press_in("Move Copper", "space")
  for key in ["down", "space"] { tab.press(key) }
  expect on_pot(tab) == ["Plum", "Copper"]
  tab.click("Undo")
  expect on_pot(tab) == ["Copper", "Plum"]
  for _ in 0..2 { tab.click("Undo") }
  expect on_shelf(tab) == ["Copper", "Cobalt", "Straw", "Plum"] and tab.is_disabled("Undo")
}

test "the mud answers an Undo as it did the move, so not for a turn on the shelf" {
  tab = open_puzzle()
  for label in ["Stack Copper", "Turn Copper right", "Turn Plum right", "Undo", "Undo", "Undo"] {
    tab.click(label)
    wait(5s)
  }

  [stacked, turned, ..] = played() else panic("the moves should have been answered")
  expect played() == [stacked, turned, stacked, synth.speak([[0; 8], [0; 8], [0; 8]])]
}

test "undoing a move that spoiled the word says it again, with the stars that it had" {
  tab = open_puzzle()
  tab.click("Curves")
  solve(tab)
  click_each(tab, ["Stack Cobalt", "Hint", "Undo", "Undo"])
  wait(3s)
  expect tab.texts(css(".victory .stars")) == ["★★★"] and played().size == 2
}

test "Undo takes away a hint's note" {
  tab = open_puzzle()
  tab.click("Hint")
  expect tab.count(css(".hint-note")) == 1
  tab.click("Undo")
  expect tab.count(css(".hint-note")) == 0
}

test "Start again cuts the sound short, and keeps a lesson's best stars" {
  tab = open_tab("/")
  click_each(tab, ["Stack Copper", "Turn Copper right", "Start again"])
  wait(5s)
  expect played().is_empty() and notches(tab, "copper")[0] == "32003534"
  tab.click("Hint")
  expect tab.texts(css(".victory .stars")) == ["★☆☆"] and saved_stars(tab) == ["★★☆"]
}

test "another puzzle has nothing to undo" {
  tab = open_tab("/")
  click_each(tab, ["Hint", "Next lesson"])
  expect tab.is_disabled("Undo")
}

test "both have keys, and Undo's is no move when there's nothing to undo" {
  tab = open_tab("/")
  tab.press("u")
  tab.click("Curves")
  for key in ["s", "1", "u"] { tab.press(key) }
  expect on_pot(tab) == []
  for key in ["s", "1", "1"] { tab.press(key) }
  expect tab.texts(css(".victory .stars")) == ["★★★"]
  tab.press("shift+r")
  expect on_pot(tab) == [] and tab.is_disabled("Undo")
}

test "the keys still work once Undo has disabled itself with the focus on it" {
  tab = open_tab("/")
  click_each(tab, ["Stack Copper", "Undo"])

  // Asking about the layout runs this in Chromium, which treats a disabled button's keys its own
  // way.
  expect tab.bounding_box("Undo").width > 0.0
  for key in ["s", "1"] { tab.press(key) }
  expect on_pot(tab) == ["Copper"]
}
