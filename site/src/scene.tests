import test_tabs { BrowserTab, css, role, wait }
import ./playing { open_puzzle, solve }

with test_tabs

fn style_of(tab: BrowserTab, selector: Str) -> Text {
  tab.attribute(css(selector), "style") else ""
}

test "the picture stacks the lids in the order that they were laid" {
  tab = open_puzzle()
  expect tab.is_visible(role(:img, "A mud pot with 0 lids on it"))
  tab.click("Stack Plum")
  tab.click("Stack Copper")
  expect tab.count(css(".stacked")) == 2
  expect style_of(tab, ".stacked-plum").contains("326px")
  expect style_of(tab, ".stacked-copper").contains("298px")
  expect tab.attribute(css(".stacked-plum .underside .disc"), "d")
    == tab.attribute(css(".lid-plum .disc"), "d")
}

test "the stack moves on a sector for each blurp, and ends up a whole turn round" {
  tab = open_puzzle()
  tab.click("Stack Plum")
  tab.click("Turn Plum right")
  tab.click("Hear the mud")
  wait(300ms)
  for degrees in [120, 0, -120, -240] {
    expect style_of(tab, ".underside .wheel").contains(" {degrees}deg")
    wait(620ms)
  }
}

test "the frog says the target, and the mud says what its lids make of it" {
  tab = open_puzzle()
  tab.click("Hear the target")
  expect tab.texts(css(".from-frog")) == ["oo"] and tab.count(css(".from-mud")) == 0
  tab.click("Hear the mud")
  expect tab.texts(css(".from-mud")) == ["blurp"] and tab.count(css(".from-frog")) == 0
  solve(tab)
  for vowel in ["oo", "ah", "ee"] {
    wait(620ms)
    expect tab.texts(css(".from-mud")) == [vowel]
  }

  wait(620ms)
  expect tab.texts(css(".from-mud")) == ["oo-ah-ee"]
}

test "the frog and the pot speak when they're poked" {
  tab = open_puzzle()
  tab.click(css(".frog"))
  expect tab.texts(css(".from-frog")) == ["oo"]
  tab.click(css(".pot"))
  expect tab.texts(css(".from-mud")) == ["blurp"]
}

test "the mouth is small for oo and wide for ee" {
  tab = open_puzzle()
  solve(tab)
  for corner in ["M -10 0", "M -25 0", "M -42 0"] {
    wait(620ms)
    expect (tab.attribute(css(".mouth"), "d") else "").starts_with(corner)
  }
}
