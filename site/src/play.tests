import test_tabs { css, open_tab, role, wait }
import ./playing { choose_lesson, click_each, open_puzzle, solve }
import ./reading { kicker, notches, on_pot, on_shelf, to_cut }

with test_tabs

test "the first lesson is solved by stacking its lid and turning it, and leads to the second" {
  tab = open_tab("/")
  expect tab.texts(css("header h2")) == ["Make it say oo, ah, ee"]
  tab.click("Stack Copper")
  expect tab.count(css(".victory")) == 0
  tab.click("Turn Copper right")
  expect tab.texts(css(".victory q")) == ["Why?"]

  tab.click("Next lesson")
  expect tab.address() == "/?puzzle=2"
  expect tab.texts(css(".blurp b")) == ["oo", "ee"]
  expect on_pot(tab) == [] and on_shelf(tab) == ["Copper", "Cobalt"]

  // The last lesson's word doesn't play on over this one.
  wait(500ms)
  expect tab.count(css(".victory")) == 0 and tab.count(css(".speech")) == 0
  tab.back()
  expect on_shelf(tab) == ["Copper"]
}

test "README.md's example runs as shown" {
  tab = open_tab("/?puzzle=2")
  tab.click("Hear the target")
  expect tab.texts(css(".from-frog")) == ["oo"] and to_cut(tab) == ["·3256666", "·4666411"]
  expect notches(tab, "copper") == ["00004443", "00612410"]
  expect notches(tab, "cobalt") == ["04054001", "03252223"]
  tab.click("Stack Copper")
  expect to_cut(tab) == ["·3252223", "·4·54··1"]
  click_each(tab, ["Turn Cobalt right", "Stack Cobalt"])
  wait(1700ms)
  expect tab.texts(css(".from-mud")) == ["Whee!"] and tab.texts(css(".victory .stars")) == ["★★☆"]
}

test "a spare lid on top of the solution spoils it" {
  tab = open_puzzle()
  expect kicker(tab) == "a made-up word · use 3 of the 4 lids"
  solve(tab)
  expect tab.texts(css(".victory q")) == ["oo-ah-ee"]
  tab.click("Stack Cobalt")
  expect tab.count(css(".victory")) == 0
}

test "a smaller lesson can be chosen while a larger puzzle is still speaking" {
  tab = open_puzzle()
  solve(tab)
  wait(1700ms)
  choose_lesson(tab, 2)
  expect tab.count(role(:dialog)) == 0
  expect kicker(tab) == "lesson 2 of 18 · use 2 lids"
  expect tab.count(css(".stacked")) == 0
}

test "choosing the lesson that's open keeps its lids where they are" {
  tab = open_tab("/?puzzle=2")
  tab.click("Stack Cobalt")
  tab.click("Lessons")
  tab.click(css(".lessons a[aria-current]"))
  expect tab.count(role(:dialog)) == 0 and on_pot(tab) == ["Cobalt"]
}

test "the last lesson can be said again, and leads to a made-up word" {
  tab = open_tab("/")
  choose_lesson(tab, 18)
  for _ in 0..4 { tab.click("Hint") }
  tab.click("Say it again")
  expect tab.texts(css(".from-mud")) == ["Who are you?"]
  expect tab.is_visible("Another word") and not tab.is_visible("Next lesson")
}

test "lesson 12 leads on to the tangles, which have their own heading and a part in the guide" {
  tab = open_tab("/?puzzle=12")
  expect not tab.has_text(css(".tip"), "last")
  for _ in 0..4 { tab.click("Hint") }
  tab.click("Next lesson")
  expect kicker(tab) == "lesson 13 of 18 · a tangle · use 3 lids"

  tab.click("Lessons")
  expect tab.texts(css(".panel h3")) == ["Tangles"] and tab.count(css(".lessons a")) == 18
  expect tab.texts(css("h3 + .lessons b"))
    == ["oo er eh ee", "oh oo ah oo", "ah ee oo eh ee", "ah ee er", "eh er ee ah", "oo ah er ee oo"]
  click_each(tab, ["Close", "How to play"])
  expect tab.has_text(css(".panel"), "Each lid alone fits at two turns or more")
}
