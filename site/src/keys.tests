import test_tabs { css }
import ./playing { open_puzzle }
import ./reading { on_pot, on_shelf }

with test_tabs

test "a puzzle can be heard and solved with the keys alone" {
  tab = open_puzzle()
  tab.press("t")
  expect tab.texts(css(".from-frog")) == ["oo"]
  tab.press("m")
  expect tab.texts(css(".from-mud")) == ["blurp"]
  for key in "s 1 1 1 s 3 s 4 4".split(' ') { tab.press(key) }
  expect on_pot(tab) == ["Plum", "Straw", "Copper"] and tab.count(css(".victory")) == 1
}

test "a key for a lid that isn't there, or one that's pressed in the guide, does nothing" {
  tab = open_puzzle()
  for key in ["5", "s", "6"] { tab.press(key) }
  tab.click("How to play")
  expect tab.is_visible("Stack or lift Plum") and not tab.is_visible("Stack or lift Moss")
  for key in ["s", "1", "escape"] { tab.press(key) }
  expect on_shelf(tab) == ["Copper", "Cobalt", "Straw", "Plum"]
}
