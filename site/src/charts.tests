import random
import test_tabs { BoundingBox, BrowserTab, css, open_tab, wait }
import ./playing { click_each, open_puzzle }
import ./reading { on_shelf }

with test_tabs

test "a chart marks which bands are cut too little or too much, and says the same in words" {
  tab = open_puzzle()
  tab.click("Stack Copper")

  // "ah" needs 32003534, and Copper gives it 00032003.
  chart = ".blurp:nth-child(2) svg"
  expect tab.count(css("{chart} .short")) == 6 and tab.count(css("{chart} .over")) == 1
  expect tab.attribute(css("{chart} .over .gap"), "d") == "M 105 10 V 40"
  expect tab.attribute(css("{chart} .over .dot"), "d") == "M 105 40 h 0.01"
  expect tab.attribute(css("{chart} .target-area"), "d")
    == "{curve([3, 2, 0, 0, 3, 5, 3, 4])} V 90 H 0 Z"
  expect tab.name_of(css(chart))
    == "From low to high, the target cuts 3, 2, 0, 0, 3, 5, 3, 4."
      + " The lids cut 0, 0, 0, 3, 2, 0, 0, 3."
}

test "a blurp is captioned as like a vowel if the pot's own slope hides the difference" {
  tab = open_tab("/?puzzle=5")
  click_each(tab, ["Turn Cobalt right", "Turn Straw right", "Stack Cobalt", "Stack Straw"])

  expect tab.texts(css(".verdict q")) == ["ah-ish", "blurp", "er-ish"]
}

// The first blurp loses 03864633. That's fewer steps from "ee" than from "oo", but it's three
// steps and only 9.2 dB from "oo" by ear.
test "a blurp is captioned as the vowel that it sounds like, though another is fewer steps away" {
  tab = open_tab("/?puzzle=2")
  click_each(tab, ["Turn Copper right", "Turn Cobalt right", "Stack Copper", "Stack Cobalt"])

  expect tab.texts(css(".verdict q"))[0] == "oo-ish"
}

test "each chart lights up in its turn, and a new sound starts from the first" {
  tab = open_puzzle()
  tab.click("Hear the target")
  wait(700ms)
  expect tab.texts(css(".hearing-target .sounding b")) == ["ah"]
  tab.click("Hear the mud")
  expect tab.texts(css(".sounding b")) == ["oo"] and tab.count(css(".hearing-target")) == 0
  wait(1300ms)
  expect tab.texts(css(".sounding b")) == ["ee"]
  wait(700ms)
  expect tab.count(css(".sounding")) == 0
}

test "a press anywhere on a card plays its blurp" {
  tab = open_puzzle()
  card = css(".blurp:nth-child(2)")
  expect tab.bounding_box(card) == tab.bounding_box("Compare blurp 2, ah")
  tab.point_at(card, 40.0, each(10.0, 100.0, 180.0))
  tab.pointer_down()
  tab.pointer_up()
  expect tab.texts(css(".sounding b, .whose")) == ["ah", "The frog"]
}

fn stack_all_but_chalk() -> BrowserTab {
  tab = open_tab("/?puzzle=12")
  for title in ["Copper", "Cobalt", "Straw", "Plum", "Moss"] { tab.click("Stack {title}") }
  tab
}

test "a band that's off the chart is marked at the chart's foot" {
  tab = stack_all_but_chalk()

  // The lids cut 0, 0, 1, 0, 11, 17, 12 and 7 steps from the second blurp, and 8 from one band of
  // the fifth.
  expect tab.count(css(".blurp:nth-child(2) .off-chart")) == 3
  expect tab.count(css(".blurp:nth-child(2) g:last-child .dot")) == 1
  expect tab.count(css(".blurp:nth-child(4) .off-chart")) == 0
  expect tab.attribute(css(".blurp:nth-child(5) .off-chart"), "d") == "M 75 90 l -13 -12 h 26 Z"
  expect tab.is_visible("Off the chart")
}

fn expect_numbers_apart(tab: BrowserTab) {
  boxes = tab.bounding_boxes(css(".to-cut span"))
  expect boxes.size == 8 * tab.count(css(".blurp"))
  for i, box in boxes {
    expect box.height >= 9.5
    for next in boxes[i + 1..] {
      expect (next.y - box.y).abs() > box.height - 0.5 or next.x - (box.x + box.width) >= 3.0
    }
  }
}

test "each number under a chart can be read apart from the others, at any width" {
  set_time_limit(120s)
  tab = stack_all_but_chalk()
  expect tab.texts(css(".blurp:nth-child(2) span.over")) == ["-5", "-13", "-11", "-6"]
  for width in [340, 390, 560, 720, 1000, 1280, 1920] {
    tab.resize(width, 800)
    expect_numbers_apart(tab)
  }
}

test "so can those of a shorter word's wider charts" {
  set_time_limit(120s)
  tab = open_tab("/?puzzle={each("oo-ah.4.2.1", "oo-ah-ee.4.2.1", "10")}")
  for title in on_shelf(tab) { tab.click("Stack {title}") }
  for width in [390, 1280] {
    tab.resize(width, 800)
    expect_numbers_apart(tab)
  }
}

fn lines_in(boxes: [BoundingBox]) -> Int { Set.of(boxes.map(box => box.y.round().to_int())).size }

// How many lines each chart's numbers are on.
fn lines_used(tab: BrowserTab) -> List<Int> {
  boxes = tab.bounding_boxes(css(".to-cut span"))
  List.filled_by(boxes.size / 8, i => lines_in(boxes[i * 8..i * 8 + 8]))
}

test "a bare pot's numbers are on one line, at any width" {
  set_time_limit(120s)
  tab = open_tab("/?puzzle={each(17, 12)}")
  for width in [340, 390, 720, 1000, 1280] {
    tab.resize(width, 800)
    expect lines_used(tab).max() == 1
  }
}

test "only a chart whose numbers would run together has more lines" {
  tab = stack_all_but_chalk()
  expect lines_used(tab) == [2, 2, 2, 1, 1]
  tab.resize(390, 800)
  expect lines_used(tab) == [2, 2, 2, 2, 2]

  // The second chart now ends in -13, -11 and -10.
  height = tab.bounding_box(css(".charts")).height
  click_each(tab, ["Turn Chalk right", "Stack Chalk"])
  expect lines_used(tab) == [2, 3, 2, 2, 2] and tab.bounding_box(css(".charts")).height == height
  expect_numbers_apart(tab)
}

test "a chart's last number doesn't run into the next chart's first" {
  tab = open_tab("/?puzzle=ah-aa-oo-ah.4.2.10")
  tab.resize(390, 800)
  click_each(tab, ["Turn Cobalt left", "Turn Plum left", "Turn Plum left", "Turn Chalk right"])

  for title in ["Cobalt", "Plum", "Chalk"] { tab.click("Stack {title}") }
  expect tab.texts(css(".to-cut span"))[8..17].join(" ") == "3 2 · 3 · -3 · -8 -10"
  expect_numbers_apart(tab)
}

// The least gap that a chart's numbers would have on this many lines, going by their real sizes.
fn gap_on(line_count: Int, boxes: [BoundingBox]) -> F64 {
  var least = 100.0
  for i in line_count..boxes.size {
    before = boxes[i - line_count]
    least = min(least, boxes[i].x - before.x - before.width)
  }

  least
}

// A number's width is judged from its digits, which can be up to a pixel too much.
test "in random play, the numbers stay apart on no more lines than they need, and no row jumps" {
  set_time_limit(120s)
  width = each(390, 560, 1000, 1280)
  tab = open_tab("/?puzzle=12")
  tab.resize(width, 800)
  height = tab.bounding_box(css(".charts")).height
  var rng = random.new(width)
  for move in 0..24 {
    if move % 3 == 0 { tab.press("s") }
    tab.press("{1 + if move % 3 == 0 { move / 3 % 6 } else { rng.below(6) }}")
    expect_numbers_apart(tab)
    expect tab.bounding_box(css(".charts")).height == height
    for boxes in tab.bounding_boxes(css(".to-cut span")).chunks(8) {
      expect lines_in(boxes) == 1 or gap_on(lines_in(boxes) - 1, boxes) < 4.0
    }
  }
}
