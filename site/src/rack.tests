import test_tabs { css, wait }
import ./reading { notches, on_pot, on_shelf, open_puzzle, solve, verdicts }

with test_tabs

test "a lid is stacked and lifted by one button, which keeps the focus" {
  tab = open_puzzle()
  expect tab.is_visible("The pot is bare. Stack a lid on it.")
  tab.click("Stack Copper")
  tab.click("Stack Plum")
  expect on_pot(tab) == ["Plum", "Copper"] and on_shelf(tab) == ["Cobalt", "Straw"]
  expect tab.is_focused("Lift Plum")
  tab.press("enter")
  expect on_pot(tab) == ["Copper"]
}

test "turning a lid right moves each sector to the next blurp, and turns its wheel" {
  tab = open_puzzle()
  expect notches(tab, "copper") == ["00202010", "00032003", "32000000"]
  tab.click("Turn Copper right")
  expect notches(tab, "copper") == ["32000000", "00202010", "00032003"]
  expect tab.attribute(css(".lid-copper .sector:first-child path"), "d")
    == strip([3, 2, 0, 0, 0, 0, 0, 0])
  expect (tab.attribute(css(".lid-copper .wheel"), "style") else "").contains(" 120deg")
  tab.click("Turn Copper left")
  tab.click("Turn Copper left")
  expect notches(tab, "copper") == ["00032003", "32000000", "00202010"]

  // It's still on the shelf, so the sound hasn't changed.
  expect verdicts(tab) == ["34 steps off", "20 steps off", "28 steps off"]
}

test "the charts add up the stacked lids, in either order" {
  tab = open_puzzle()
  (first, second) = each(("Stack Copper", "Stack Plum"), ("Stack Plum", "Stack Copper"))
  tab.click(first)
  tab.click(second)

  // Under "ah", Copper has 00032003 and Plum has 04444400.
  expect tab.attribute(css(".blurp:nth-child(2) .attempt"), "d")
    == outlines.curve([0, 4, 4, 7, 6, 4, 0, 3])
  expect tab.attribute(css(".blurp:nth-child(2) .target"), "d")
    == outlines.curve([3, 2, 0, 0, 3, 5, 3, 4])
  expect tab.texts(css(".blurp:nth-child(2) span.short")) == ["3", "1", "3", "1"]
  expect tab.texts(css(".blurp:nth-child(2) span.over")) == ["-2", "-4", "-7", "-3"]
  expect verdicts(tab) == ["23 steps off", "24 steps off", "24 steps off"]
}

test "the right lids at the right turns say every vowel" {
  tab = open_puzzle()
  solve(tab)
  expect tab.texts(css(".verdict q")) == ["oo", "ah", "ee"]
  expect verdicts(tab) == ["just right", "just right", "just right"]
}

test "a lid can be dragged onto the bare pot, and restacking changes no chart" {
  tab = open_puzzle()
  tab.drag("Move Plum", css(".on-pot ul"))
  wait(1s)
  tab.click("Stack Copper")
  expect on_pot(tab) == ["Copper", "Plum"]
  tab.press_in("Move Copper", "space")
  tab.press("down")
  tab.press("space")
  expect on_pot(tab) == ["Plum", "Copper"]
  expect verdicts(tab) == ["23 steps off", "24 steps off", "24 steps off"]
}

test "a click on a wheel turns that lid" {
  tab = open_puzzle()
  tab.click(css(".lid-plum .dial"))
  expect notches(tab, "plum") == ["03022000", "00003300", "04444400"]
}
