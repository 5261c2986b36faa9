import test_tabs { css, open_tab, role, wait }
import ./listening { FakeSpeaker, played }
import ./reading { notches, on_shelf, open_puzzle, solve }
import ./speaker { Speaker }
import ./synth

with test_tabs

test "a word of one's own gets its lids, and its link gives a friend the same ones" {
  tab = open_tab("/")
  for label in ["Your own word", "Add er", "Add oh", "Remove the last vowel", "Add aa"] {
    tab.click(label)
  }

  tab.type("Lids to stack", "1")
  tab.type("Spare lids", "2")
  tab.click("Cut the lids")
  expect tab.texts(css(".blurp b")) == ["er", "aa"]
  expect tab.texts(css(".kicker"))[0].lower_ascii() == "a made-up word · use 1 of the 3 lids"

  tab.click("Copy the link")
  expect (tab.copied() else "").ends_with(tab.address())
  friend = open_tab(tab.address(), browser: "friend")
  expect notches(tab, "straw").size == 2 and notches(friend, "straw") == notches(tab, "straw")
}

test "a word needs two vowels, and can't have more than five" {
  tab = open_tab("/")
  tab.click("Your own word")
  tab.click("Add oo")
  expect tab.is_disabled("Cut the lids")
  for _ in 0..4 { tab.click("Add ee") }
  expect tab.texts(css("output")) == ["oo, ee, ee, ee, ee"]
  expect tab.is_disabled("Add ah") and tab.is_enabled("Cut the lids")
}

test "leaving the form half filled keeps the puzzle as it was" {
  tab = open_puzzle()
  for label in ["Stack Plum", "Your own word", "Add oo", "Add ah"] { tab.click(label) }
  tab.press("escape")
  expect tab.count(role(:dialog)) == 0 and on_shelf(tab) == ["Copper", "Cobalt", "Straw"]
}

test "a solved word leads to another of the same size" {
  tab = open_puzzle()
  solve(tab)
  tab.click("Another word")
  expect on_shelf(tab).size == 4 and tab.count(css(".blurp")) == 3
}

test "each vowel's key plays that vowel alone" with Speaker = FakeSpeaker {} {
  (first, second) = (Vowel.er, Vowel.all[each(0..7)])
  tab = open_tab("/")
  for label in ["Your own word", "Add {first.name}", "Add {second.name}"] { tab.click(label) }
  expect played() == [synth.speak([first.losses]), synth.speak([second.losses])]
  expect Speaker.wake.calls.size == 2
}

test "a vowel's key cuts off the mud, and is silent when the sound is off"
    with Speaker = FakeSpeaker {} {
  tab = open_puzzle()
  for label in ["Stack Plum", "Your own word", "Add oo"] { tab.click(label) }
  wait(5s)
  for label in ["Close", "Sound", "Your own word", "Add ah"] { tab.click(label) }
  expect played() == [synth.speak([Vowel.oo.losses])]
}
