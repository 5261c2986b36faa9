import test_tabs { BrowserTab, css, open_tab, role, wait }
import ./listening { FakeSpeaker, played }
import ./playing { click_each, open_puzzle, solve }
import ./reading { kicker, notches, on_pot, on_shelf }
import ./speaker { Speaker }
import ./synth

with test_tabs

test "a word of one's own gets its lids, and its link gives a friend the same ones" {
  tab = open_tab("/")
  click_each(tab, ["Your own word", "Add er", "Add oh", "Remove the last vowel", "Add aa"])

  tab.type("Lids to stack", "1")
  tab.type("Spare lids", "2")
  tab.click("Cut the lids")
  expect tab.texts(css(".blurp b")) == ["er", "aa"]
  expect kicker(tab) == "a made-up word · use 1 of the 3 lids"

  tab.click("Copy the link")
  expect (tab.copied() else "").ends_with(tab.address())
  friend = open_tab(tab.address(), browser: "friend")
  expect notches(tab, "straw").size == 2 and notches(friend, "straw") == notches(tab, "straw")
}

test "a word needs two vowels, and can't have more than five" {
  tab = open_tab("/")
  tab.click("Your own word")
  tab.click("Add oo")
  expect tab.is_disabled("Cut the lids")
  for _ in 0..4 { tab.click("Add ee") }
  expect tab.texts(css("output")) == ["oo, ee, ee, ee, ee"]
  expect tab.is_disabled("Add ah") and tab.is_enabled("Cut the lids")
}

test "leaving the form half filled keeps the puzzle as it was" {
  tab = open_puzzle()
  click_each(tab, ["Stack Plum", "Your own word", "Add oo", "Add ah"])
  tab.press("escape")
  expect tab.count(role(:dialog)) == 0 and on_shelf(tab) == ["Copper", "Cobalt", "Straw"]
}

test "a solved word leads to another of the same size" {
  tab = open_puzzle()
  solve(tab)
  tab.click("Another word")
  expect on_shelf(tab).size == 4 and tab.count(css(".blurp")) == 3
}

test "each vowel's key plays that vowel alone" with Speaker = FakeSpeaker {} {
  (first, second) = (Vowel.er, Vowel.all[each(0..7)])
  tab = open_tab("/")
  click_each(tab, ["Your own word", "Add {first.name}", "Add {second.name}"])
  expect played() == [synth.speak([first.losses]), synth.speak([second.losses])]
  expect Speaker.wake.calls.size == 2
}

test "a vowel's key cuts off the mud, and is silent when the sound is off"
    with Speaker = FakeSpeaker {} {
  tab = open_puzzle()
  click_each(tab, ["Stack Plum", "Your own word", "Add oo"])
  wait(5s)
  click_each(tab, ["Close", "Sound", "Your own word", "Add ah"])
  expect played() == [synth.speak([Vowel.oo.losses])]
}

fn ask_for_tangle(tab: BrowserTab, vowels: Str) {
  click_each(tab, ["Your own word", "Tangle"])
  for name in vowels.split(' ') { tab.click("Add {name}") }
  tab.type("Lids to stack", "4")
  tab.click("Cut the lids")
}

test "a tangle of one's own gets its lids, and its link gives another tab the same ones" {
  tab = open_tab("/")
  ask_for_tangle(tab, "oo ah ee er")
  expect kicker(tab) == "a made-up word · a tangle · use 4 lids" and tab.count(role(:dialog)) == 0
  expect tab.address().starts_with("/?puzzle=oo-ah-ee-er.4.t.")
  other = open_tab(tab.address())
  for glaze in ["copper", "cobalt", "straw", "plum"] {
    expect notches(tab, glaze).size == 4 and notches(other, glaze) == notches(tab, glaze)
  }
}

test "a word with no tangle is refused, and keeps its vowels and the puzzle in play" {
  vowels = each("oo ee", "oo ah ee", "ee oh ee oh")
  tab = open_puzzle()
  tab.click("Stack Plum")
  ask_for_tangle(tab, vowels)
  expect tab.has_text(role(:alert), "No tangle was found for these vowels. Try other vowels")
  expect tab.texts(css("output")) == [vowels.replace(" ", ", ")]
  expect tab.address() == "/?puzzle=oo-ah-ee.3.1.7" and on_pot(tab) == ["Plum"]

  tab.click("Tangle")
  expect tab.count(role(:alert)) == 0
  tab.click("Cut the lids")
  expect kicker(tab) == "a made-up word · use 4 of the 5 lids"
  expect tab.texts(css(".blurp b")).join(" ") == vowels
}

test "a refusal goes when the word is changed, and the new word can be cut" {
  tab = open_tab("/")
  ask_for_tangle(tab, "oo ah ee")
  expect tab.count(role(:alert)) == 1
  tab.click("Add er")
  expect tab.count(role(:alert)) == 0
  tab.click("Cut the lids")
  expect tab.texts(css(".blurp b")) == ["oo", "ah", "ee", "er"]
}

test "the Tangle switch allows three or four lids and no spares" {
  tab = open_tab("/")
  tab.click("Your own word")
  tab.type("Lids to stack", "1")
  tab.type("Spare lids", "2")
  tab.click("Tangle")
  expect tab.value("Lids to stack") == "3" and tab.attribute("Lids to stack", "min") == "3"
  expect tab.value("Spare lids") == "0" and tab.is_disabled("Spare lids")
  tab.click("Tangle")
  expect tab.attribute("Lids to stack", "min") == "1" and tab.value("Spare lids") == "2"
}

test "after the last lesson, each other word is a tangle of five vowels and four lids" {
  set_time_limit(120s)
  tab = open_tab("/?puzzle=18")
  for _ in 0..3 {
    for _ in 0..4 { tab.click("Hint") }
    tab.click("Another word")
    expect kicker(tab) == "a made-up word · a tangle · use 4 lids"
    expect tab.count(css(".blurp")) == 5 and on_shelf(tab).size == 4
  }
}
