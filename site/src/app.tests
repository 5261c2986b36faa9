import test_tabs { BoundingBox, BrowserTab, css, open_tab, wait }
import ./playing { click_each, open_on_device }
import ./reading { has_note, kicker }

with test_tabs

test "each blurp's chart shows its vowel, and how far a bare pot is from it" {
  tab = open_tab("/")
  expect tab.texts(css(".blurp b")) == ["oo", "ah", "ee"]
  expect tab.texts(css(".verdict q")) == ["blurp", "blurp", "blurp"]
  expect tab.texts(css(".verdict small")) == ["34 steps off", "20 steps off", "28 steps off"]
  expect tab.texts(css(".blurp:nth-child(2) .to-cut span")).join(" ") == "3 2 · · 3 5 3 4"
}

test "a lid's sectors line up under the charts, and nothing overflows" {
  tab = open_tab("/?puzzle=12")
  tab.resize(each(340, 760, 1280), 800)
  expect not tab.overflows_horizontally(css("html, .app"))
  sectors = tab.bounding_boxes(css(".lid-chalk .sector"))
  expect sectors.size == 5
  for i, chart in tab.bounding_boxes(css(".blurp svg")) {
    expect (chart.x - sectors[i].x).abs() < 1.0 and (chart.width - sectors[i].width).abs() < 1.0
  }
}

test "on a phone, the charts stay in sight while the last lid is turned" {
  tab = open_tab("/?puzzle=12")
  tab.resize(390, 700)
  tab.click("Turn Chalk right")
  charts = tab.bounding_box(css(".charts"))
  expect charts.y.abs() < 5.0 and not charts.overlaps(tab.bounding_box(css(".lid-chalk")))
}

test "the game can be played when nothing can be saved" {
  tab = open_tab("/")
  tab.set_storage_full(true)
  tab.click("Curves")
  expect tab.count(css(".blurp svg")) == 0
  tab.click("Hint")
  expect tab.texts(css(".victory q")) == ["Why?"]
}

test "random use doesn't break the page" {
  set_time_limit(120s)
  open_tab("/?puzzle=4").run_random_steps(80)
}

test "the last lid's button isn't hidden by the victory when Tab reaches it" {
  tab = open_tab("/?puzzle=12")
  for _ in 0..4 { tab.click("Hint") }
  wait(1s)
  tab.press_in("Move Chalk", "tab")
  expect not tab.bounding_box(css(":focus")).overlaps(tab.bounding_box(css(".victory")))
}

test "nothing that stays on the screen covers a lid's control that has the focus" {
  set_time_limit(120s)
  (width, height) = each((340, 560), (720, 900), (1280, 640))
  tab = open_tab("/?puzzle=12")
  tab.resize(width, height)
  for _ in 0..4 { tab.click("Hint") }
  wait(1s)
  count = tab.count(css(".rack button"))
  tab.focus("Compare blurp 5, oo")
  for key in List.filled(count, "tab") + List.filled(count - 1, "shift+tab") {
    tab.press(key)
    focused = tab.bounding_box(css(".rack :focus"))
    expect not tab.bounding_boxes(css(".charts, .victory")).any(cover => cover.overlaps(focused))
  }
}

fn expect_every_lid_in_sight(tab: BrowserTab) {
  wait(1s)
  rows = tab.bounding_boxes(css(".sortable-row"))
  covers = tab.bounding_boxes(css(".charts, .victory"))
  expect rows.size == 6 and tab.bounding_box(css(".kicker")).y >= 0.0
  expect rows.all(
    row => row.y + row.height <= 800.0 and not covers.any(cover => cover.overlaps(row))
  )
}

test "at 1280 by 800, all six lids of lesson 12 show without scrolling, wherever they are" {
  set_time_limit(120s)
  tab = open_tab("/?puzzle=12")
  tab.resize(1280, 800)
  expect_every_lid_in_sight(tab)
  for title in ["Copper", "Cobalt", "Straw", "Plum", "Moss"] { tab.click("Stack {title}") }
  expect_every_lid_in_sight(tab)
  tab.click("Stack Chalk")
  expect_every_lid_in_sight(tab)
  while tab.is_enabled("Hint") { tab.click("Hint") }
  expect_every_lid_in_sight(tab)
}

test "they still show with the note on a stack that came back, and stay put when it goes" {
  tab = open_tab("/?puzzle=12")
  click_each(tab, ["Stack Copper", "Turn Copper right", "Stack Straw", "Turn Chalk left"])

  tab.reload()
  expect_every_lid_in_sight(tab)
  rows = tab.bounding_boxes(css(".sortable-row"))
  note = tab.bounding_box(css(".as-left"))
  expect has_note(tab)
    and not tab.bounding_boxes(css(".charts, .sortable-row")).any(box => box.overlaps(note))
  tab.click("Turn Plum left")
  expect not has_note(tab) and tab.bounding_boxes(css(".sortable-row")) == rows
}

test "on a touch screen, Stack and Lift end before their lid's first sector begins" {
  (lesson, width, height) = each((12, 768, 1024), (2, 1280, 800), (7, 1280, 800))
  tab = open_on_device("/?puzzle={lesson}", width, height, true)
  tab.tap("Stack Copper")
  sectors = tab.bounding_boxes(css(".sector:first-child"))
  for i, button in tab.bounding_boxes(css(".toggle")) {
    expect button.x + button.width < sectors[i].x
  }
}

test "a lid's dial is sized by the number of lids, and only a large one moves the sectors" {
  (lesson, dial, left) = each((2, 80.0, 676.0), (7, 56.0, 652.0), (12, 44.0, 652.0))
  (has_touch, further) = each((false, 0.0), (true, 20.0))
  tab = open_on_device("/?puzzle={lesson}", 1280, 800, has_touch)
  expect tab.bounding_box(css(".lid-copper .dial")).width == dial
  expect tab.bounding_box(css(".lid-copper .sector:first-child")).x.round() == left + further
}

test "on a phone, the next lesson opens at the top of the page" {
  tab = open_on_device("/?puzzle=5", 390, 664, true)
  while tab.is_enabled("Hint") { tab.tap("Hint") }
  tab.scroll_by(css(".charts"), 0.0, 2000.0)
  wait(1s)
  expect tab.bounding_box(css("body")).y < -100.0
  tab.tap("Next lesson")
  wait(1s)
  expect kicker(tab).starts_with("lesson 6 ") and tab.bounding_box(css("body")).y == 0.0
}

test "on the narrowest phone, all of How to play shows, and the page doesn't slide" {
  tab = open_on_device("/?puzzle=2", 320, 640, true)
  button = tab.bounding_box("How to play")
  expect button.x + button.width <= 320.0 and not tab.overflows_horizontally(css("html, .app"))
}

// These are on each side of where the layout changes. At 305, the page is as it is in a window of
// 320 with a scroll bar.
const windows = [
  (305, 640), (320, 640), (359, 640), (360, 740), (699, 900), (700, 700), (700, 900), (768, 1024),
  (999, 800), (1000, 800), (1280, 800), (1920, 1080),
]

fn spans(outer: BoundingBox, inner: BoundingBox) -> Bool {
  outer.x <= inner.x and inner.x + inner.width <= outer.x + outer.width
}

fn expect_whole_buttons(tab: BrowserTab, holder: Str) {
  buttons = css("{holder} :is(button, a, label)")
  room = tab.bounding_boxes(css(holder))[0]
  expect tab.bounding_boxes(buttons).filter(button => not spans(room, button)) == []
  expect not tab.overflows_horizontally(buttons)
  expect not tab.overflows_horizontally(css("html, .app, {holder}"))
}

// Lessons 1, 7 and 12 have the three sizes of lid, and a solved puzzle has the most buttons.
test "in any window, each button is whole and clear of the notches, and the page is no wider" {
  set_time_limit(120s)
  (lesson, has_touch) = (each(1, 7, 12), each(true, false))
  tab = open_on_device("/?puzzle={lesson}", 1280, 800, has_touch)
  while tab.is_enabled("Hint") { tab.click("Hint") }
  for (width, height) in windows.filter(size => size.0 >= 320 or not has_touch) {
    tab.resize(width, height)
    for holder in [".bench", ".sortable-row"] { expect_whole_buttons(tab, holder) }
    notches = tab.bounding_boxes(css(".sector, .dial"))
    for button in tab.bounding_boxes(css(".rack button")) {
      expect not notches.any(notch => notch.overlaps(button))
    }
  }
}

test "so is each button in a panel" {
  set_time_limit(120s)
  has_touch = each(true, false)
  tab = open_on_device("/", 320, 640, has_touch)
  for panel in ["Lessons", "Your own word", "How to play"] {
    tab.click(panel)
    for width in [700, 320] {
      tab.resize(width, 640)
      expect_whole_buttons(tab, "dialog")
    }

    tab.click("Close")
  }
}
