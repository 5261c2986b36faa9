import test_tabs { css, open_tab }

with test_tabs

test "the lessons are listed in order, each with all of its lids counted" {
  tab = open_tab("/")
  tab.click("Lessons")
  expect tab.texts(css(".lessons:not(.tangles) small"))[..4]
    == ["Lesson 1 · 1 lid", "Lesson 2 · 2 lids", "Lesson 3 · 2 lids", "Lesson 4 · 3 lids"]
  expect tab.texts(css(".tangles small")).last() == "Lesson 18 · 4 lids"
}
