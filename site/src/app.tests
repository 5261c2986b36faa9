import test_tabs { css, open_tab }

with test_tabs

test "each blurp's chart shows its vowel, and how far a bare pot is from it" {
  tab = open_tab("/")
  expect tab.texts(css(".blurp b")) == ["oo", "ah", "ee"]
  expect tab.texts(css(".verdict q")) == ["blurp", "blurp", "blurp"]
  expect tab.texts(css(".verdict small")) == ["34 steps off", "20 steps off", "28 steps off"]
  expect tab.texts(css(".blurp:nth-child(2) .to-cut span")).join(" ") == "3 2 · · 3 5 3 4"
}
