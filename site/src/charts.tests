import test_tabs { css, open_tab }
import ./reading { open_puzzle }

with test_tabs

test "a chart marks which bands are cut too little or too much, and says the same in words" {
  tab = open_puzzle()
  tab.click("Stack Copper")

  // "ah" needs 32003534, and Copper gives it 00032003.
  chart = ".blurp:nth-child(2) svg"
  expect tab.count(css("{chart} .short")) == 6 and tab.count(css("{chart} .over")) == 1
  expect tab.attribute(css("{chart} .over .gap"), "d") == "M 105 10 V 40"
  expect tab.attribute(css("{chart} .over .dot"), "d") == "M 105 40 h 0.01"
  expect tab.attribute(css("{chart} .target-area"), "d")
    == "{curve([3, 2, 0, 0, 3, 5, 3, 4])} V 90 H 0 Z"
  expect tab.name_of(css(chart))
    == "From low to high, the target cuts 3, 2, 0, 0, 3, 5, 3, 4."
      + " The lids cut 0, 0, 0, 3, 2, 0, 0, 3."
}

test "a blurp is captioned as like a vowel if the pot's own slope hides the difference" {
  tab = open_tab("/?puzzle=5")
  for label in ["Turn Cobalt right", "Turn Straw right", "Stack Cobalt", "Stack Straw"] {
    tab.click(label)
  }

  expect tab.texts(css(".verdict q")) == ["ah-ish", "blurp", "er-ish"]
}

// The first blurp loses 03864633. That's fewer steps from "ee" than from "oo", but it's three
// steps and only 9.2 dB from "oo" by ear.
test "a blurp is captioned as the vowel that it sounds like, though another is fewer steps away" {
  tab = open_tab("/?puzzle=2")
  for label in ["Turn Copper right", "Turn Cobalt right", "Stack Copper", "Stack Cobalt"] {
    tab.click(label)
  }

  expect tab.texts(css(".verdict q"))[0] == "oo-ish"
}

test "a press anywhere on a card plays its blurp" {
  tab = open_puzzle()
  card = css(".blurp:nth-child(2)")
  expect tab.bounding_box(card) == tab.bounding_box("Compare blurp 2, ah")
  tab.point_at(card, 40.0, each(10.0, 100.0, 180.0))
  tab.pointer_down()
  tab.pointer_up()
  expect tab.texts(css(".sounding b, .whose")) == ["ah", "The frog"]
}
