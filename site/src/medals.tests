import test_tabs { BrowserTab, css, open_blank_tab, open_tab }
import ./reading { on_pot, open_puzzle, solve, verdicts }

with test_tabs

fn award_shown(tab: BrowserTab) -> List<Text> { tab.texts(css(".victory p")) }

test "solving with the curves earns two stars, and hiding them for the last move earns no more" {
  tab = open_puzzle()
  tab.click("Stack Cobalt")
  solve(tab)
  tab.click("Curves")
  tab.click("Lift Cobalt")
  expect award_shown(tab) == ["★★☆ Solved with no hints"]
}

test "solving by ear earns three stars, which looking afterward doesn't take away" {
  tab = open_puzzle()
  expect tab.count(css(".blurp svg")) == 3
  tab.click("Curves")
  tab.reload()
  expect tab.count(css(".blurp svg, .to-cut")) == 0
  expect verdicts(tab) == ["not yet", "not yet", "not yet"]
  solve(tab)
  for label in ["Curves", "Lift Plum", "Stack Plum"] { tab.click(label) }
  expect award_shown(tab) == ["★★★ Solved with no hints or curves"]
}

test "a peek at the curves between two moves counts" {
  tab = open_puzzle()
  for label in ["Curves", "Stack Cobalt", "Curves", "Curves", "Lift Cobalt"] { tab.click(label) }
  solve(tab)
  expect award_shown(tab) == ["★★☆ Solved with no hints"]
}

test "each hint places one lid and says which, until the puzzle is solved" {
  tab = open_puzzle()
  tab.click("Stack Cobalt")
  tab.click("Hint")
  expect tab.is_visible("Cobalt is a spare, so leave it on the shelf.") and on_pot(tab) == []
  tab.click("Hint")
  expect tab.is_visible("Copper goes on the pot, turned just like this.")
  tab.click("Stack Straw")
  expect tab.count(css(".hint-note")) == 0
  tab.click("Hint")
  expect award_shown(tab) == ["★☆☆ Solved with a hint"] and tab.is_disabled("Hint")
}

test "a hint in one puzzle isn't held against the next" {
  tab = open_puzzle()
  tab.click("Lessons")
  tab.click(css(".lessons li:first-child a"))
  tab.click("Hint")
  tab.back()
  solve(tab)
  expect award_shown(tab) == ["★★☆ Solved with no hints"]
}

test "a solved lesson stays open, and the next visit starts at the one after" {
  tab = open_tab("/")
  tab.click("Hint")
  expect tab.texts(css(".victory q")) == ["Why?"]
  tab.reload()
  expect tab.texts(css("header em")) == ["oo, ee"]
  tab.click("Lessons")
  expect tab.texts(css(".lessons .result")) == ["★☆☆ Why?"]
}

test "progress that can't be read starts the course again" {
  tab = open_blank_tab()
  tab.store(:local, "progress", "mud")
  tab.visit("/")
  expect tab.texts(css("header em")) == ["oo, ah, ee"]
}
