import random
import test_tabs { BrowserTab, css, open_blank_tab, open_tab, role, wait }
import ./listening { FakeSpeaker, played }
import ./playing { choose_lesson, click_each, open_puzzle }
import ./reading { has_note, layout, notches, on_pot, on_shelf }
import ./speaker { Speaker }

with test_tabs, Speaker = FakeSpeaker {}

const lesson_2_key = "stack/lesson/whee"

test "a reload brings back each lid's place, order and turn, silently and with a note" {
  tab = open_tab("/?puzzle=12")
  click_each(tab, ["Stack Copper", "Turn Copper right", "Stack Straw", "Turn Chalk left"])

  wait(5s)
  expect not has_note(tab) and played().size == 1
  tab.reload()
  wait(5s)
  expect on_pot(tab) == ["Straw", "Copper"] and on_shelf(tab) == ["Cobalt", "Plum", "Moss", "Chalk"]
  expect notches(tab, "chalk")[0] == "02000000"
  expect tab.texts(css(".blurp:first-child .to-cut span")).join(" ") == "3 · · -3 -3 5 3 4"
  expect has_note(tab) and played().size == 1 and tab.has_text(css(".tip"), "Two of these six")
}

test "each lesson keeps its own stack until it's solved" {
  tab = open_tab("/?puzzle=2")
  tab.click("Stack Copper")
  choose_lesson(tab, 13)
  expect on_pot(tab) == [] and not has_note(tab)
  tab.click("Stack Straw")
  tab.back()
  wait(5s)
  expect on_pot(tab) == ["Copper"] and has_note(tab) and played().is_empty()

  click_each(tab, ["Turn Cobalt right", "Stack Cobalt"])
  expect tab.texts(css(".victory q")) == ["Whee!"]
  tab.reload()
  expect on_pot(tab) == [] and not has_note(tab)
  choose_lesson(tab, 13)
  expect on_pot(tab) == ["Straw"]
}

test "Undo goes back only to the stack that came back, and Start again forgets it" {
  tab = open_tab("/?puzzle=13")
  dealt = layout(tab)
  click_each(tab, ["Stack Copper", "Stack Cobalt", "Undo"])
  tab.reload()
  expect on_pot(tab) == ["Copper"] and tab.is_disabled("Undo") and has_note(tab)
  tab.click("Stack Straw")
  expect not has_note(tab)
  tab.click("Undo")
  expect on_pot(tab) == ["Copper"] and tab.is_disabled("Undo") and not has_note(tab)
  tab.click("Start again")
  expect layout(tab) == dealt
  tab.reload()
  expect layout(tab) == dealt and not has_note(tab)
}

test "the note outlasts whatever isn't a move, but not Start again" {
  tab = open_puzzle()
  tab.click("Stack Plum")
  tab.reload()
  click_each(tab, ["Hear the mud", "Compare blurp 1, oo", "Curves", "Sound"])
  tab.press("u")
  expect has_note(tab) and tab.is_visible("Copy the link")
  tab.click("Start again")
  expect on_pot(tab) == [] and not has_note(tab)
}

test "lids that are back as they were dealt get no note" {
  tab = open_tab("/?puzzle=2")
  (first, second) = each(("Stack Cobalt", "Undo"), ("Turn Cobalt left", "Turn Cobalt left"))
  click_each(tab, [first, second])
  tab.reload()
  expect on_shelf(tab) == ["Copper", "Cobalt"] and not has_note(tab)
}

test "a puzzle that was solved and then spoiled is kept" {
  tab = open_tab("/?puzzle=1")
  click_each(tab, ["Stack Copper", "Turn Copper right", "Undo"])
  tab.reload()
  expect on_pot(tab) == ["Copper"] and has_note(tab) and tab.count(css(".victory")) == 0
}

test "a lesson has one stack, whichever address opens it" {
  first = open_tab("/")
  first.click("Stack Copper")
  first.close()
  expect on_pot(open_tab(each("/", "/?puzzle=1", "/?puzzle=mud"))) == ["Copper"]
}

test "a made-up puzzle has one stack, however its link spells the seed" {
  tab = open_tab("/?puzzle=oo-ah-ee.3.1.007")
  tab.click("Stack Plum")
  tab.visit("/?puzzle=oo-ah-ee.3.1.7")
  expect on_pot(tab) == ["Plum"] and has_note(tab)
}

test "a stack that players' browsers already hold comes back, with the hint that it had" {
  text = `{"notches":[[[0,0,0,0,4,4,4,3],[0,0,6,1,2,4,1,0]],[[0,4,0,5,4,0,0,1],[0,3,2,5,2,2,2,3]]],"places":[{"is_on_pot":true,"turn":0},{"is_on_pot":false,"turn":0}],"order":[0,1],"medal":"hinted","moved_since":[]}`
  tab = open_blank_tab()
  tab.store(:local, lesson_2_key, text)
  tab.visit("/?puzzle=2")
  expect on_pot(tab) == ["Copper"] and has_note(tab)
  click_each(tab, ["Turn Cobalt right", "Stack Cobalt"])
  expect tab.texts(css(".victory .stars")) == ["★☆☆"]
}

test "a restack and a drag that's cut short by the reload are kept too" {
  tab = open_puzzle()
  click_each(tab, ["Stack Plum", "Stack Copper"])
  tab.press_in("Move Copper", "space")
  for key in ["down", "space"] { tab.press(key) }
  tab.reload()
  expect on_pot(tab) == ["Plum", "Copper"]
  tab.point_at(css(".lid-copper .rim"), 200.0, 20.0)
  tab.pointer_down()
  for x in [320.0, 440.0] { tab.point_at(css(".lid-copper .rim"), x, 20.0) }
  tab.reload()
  expect notches(tab, "copper")[0] == "00032003"
}

test "two links with the same lids have their own stacks" {
  (first, second) = (open_tab("/?puzzle=oo-ah.1.0.1"), open_tab("/?puzzle=oo-ah.1.0.2"))
  expect layout(first) == layout(second)
  first.click("Stack Copper")
  for tab in [first, second] { tab.reload() }
  expect on_pot(first) == ["Copper"] and on_pot(second) == []
}

test "two tabs never move each other's lids, and the last move or Start again is what's kept" {
  (first, second) = (open_tab("/?puzzle=17"), open_tab("/?puzzle=17"))
  first.click("Stack Copper")
  second.click("Stack Plum")
  expect on_pot(first) == ["Copper"] and on_pot(second) == ["Plum"]
  first.reload()
  expect on_pot(first) == ["Plum"]
  first.click("Start again")
  expect on_pot(second) == ["Plum"]
  second.reload()
  expect on_pot(second) == []
}

test "Back or Forward between two addresses of one lesson opens the stack that was last left" {
  (tab, other) = (open_tab("/"), open_tab("/?puzzle=1"))
  choose_lesson(tab, 1)
  tab.click("Turn Copper left")
  other.click("Stack Copper")
  tab.back()
  expect layout(tab) == layout(other) and has_note(tab) and tab.is_disabled("Undo")
  other.click("Start again")
  tab.forward()
  expect layout(tab) == layout(other) and not has_note(tab)
}

test "switching between tabs moves no lids, and leaves Undo as it was" {
  (first, second) = (open_tab("/?puzzle=17"), open_tab("/?puzzle=17"))
  first.click("Stack Copper")
  first.hide()
  second.click("Stack Plum")
  first.show()
  expect on_pot(first) == ["Copper"] and first.is_enabled("Undo") and not has_note(first)
}

test "two tabs with different lessons keep both stacks" {
  (first, second) = (open_tab("/?puzzle=16"), open_tab("/?puzzle=17"))
  first.click("Stack Copper")
  second.click("Stack Plum")
  for tab in [first, second] { tab.reload() }
  expect on_pot(first) == ["Copper"] and on_pot(second) == ["Plum"]
}

// This goes by what was on the screen after the last move or Start again in each lesson.
test "in random play in two tabs, each lesson opens as it was last left" {
  set_time_limit(120s)
  var rng = random.new(each(1, 2, 3))
  tabs = [open_tab("/?puzzle=2"), open_tab("/?puzzle=4")]
  dealt = Map.of([0, 1], i => (2 + 2 * i, layout(tabs[i])))
  var left = copy dealt, lessons = [2, 4]
  for _ in 0..80 {
    i = rng.below(2)
    (tab, other_before) = (tabs[i], layout(tabs[1 - i]))
    moves = [css("#toggle-0"), css("#toggle-1"), "Turn Cobalt left", "Hint", "Undo", "Start again"]
    move = moves[rng.below(moves.size)]
    if rng.below(3) == 0 {
      if rng.below(2) == 0 {
        tab.reload()
      } else {
        lessons[i] = 6 - lessons[i]
        choose_lesson(tab, lessons[i])
      }

      expect layout(tab) == left[lessons[i]] and tab.is_disabled("Undo")
      expect has_note(tab) == (layout(tab) != dealt[lessons[i]])
    } else if tab.is_enabled(move) {
      tab.click(move)
      left[lessons[i]] = if tab.count(css(".victory")) > 0 {
        dealt[lessons[i]]
      } else {
        layout(tab)
      }

      expect not has_note(tab)
    }

    expect layout(tabs[1 - i]) == other_before
  }
}

test "a damaged stack opens as it was dealt, and costs nothing else that's saved" {
  set_time_limit(120s)
  tab = open_tab("/?puzzle=1")
  click_each(tab, ["Hint", "Curves", "Sound"])
  for (number, label) in [(12, "Stack Moss"), (13, "Stack Straw"), (3, "Stack Copper")] {
    choose_lesson(tab, number)
    tab.click(label)
  }

  choose_lesson(tab, 2)
  dealt = layout(tab)
  tab.click("Stack Cobalt")
  good = tab.stored(:local, lesson_2_key) else panic("the stack should be kept")
  for damaged in [
    "mud",
    "",
    "null",
    good[..good.size / 2],
    `{"extra":` + "[".repeat(100_000),
    tab.stored(:local, "stack/lesson/i_owe_you") else panic("six lids should be kept"),
    tab.stored(:local, "stack/lesson/yeah") else panic("two other lids should be kept"),
    good.replace(`"order":[1,0]`, `"order":[1,1]`),
    good.replace(`"turn":0`, `"turn":9223372036854775807`),
    good.replace("is_on_pot", "is_on_mud"),
  ] {
    tab.store(:local, lesson_2_key, damaged)
    tab.reload()
    expect layout(tab) == dealt and not has_note(tab)
  }

  tab.click("Stack Copper")
  tab.reload()
  expect on_pot(tab) == ["Copper"] and not tab.is_checked("Curves") and not tab.is_checked("Sound")
  choose_lesson(tab, 13)
  expect on_pot(tab) == ["Straw"]
  tab.click("Lessons")
  expect tab.texts(css(".lessons .result")) == ["★☆☆ Why?"]
}

test "with the storage full, play goes on, and a stack that's out of date doesn't come back" {
  tab = open_tab("/?puzzle=13")
  tab.click("Stack Straw")
  choose_lesson(tab, 2)
  tab.click("Stack Copper")
  tab.set_storage_full(true)
  tab.click("Turn Cobalt right")
  expect tab.count(role(:alert)) == 0
  tab.reload()
  expect on_pot(tab) == [] and not has_note(tab)

  click_each(tab, ["Stack Copper", "Turn Cobalt right", "Stack Cobalt"])
  expect tab.texts(css(".victory q")) == ["Whee!"]
  choose_lesson(tab, 13)
  expect on_pot(tab) == ["Straw"]
}
