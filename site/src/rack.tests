import test_tabs { BoundingBox, BrowserTab, css, wait }
import ./playing { open_on_device, open_puzzle, solve }
import ./reading { notches, on_pot, on_shelf, verdicts }

with test_tabs

test "a lid is stacked and lifted by one button, which keeps the focus" {
  tab = open_puzzle()
  expect tab.is_visible("The pot is bare. Stack a lid on it.")
  tab.click("Stack Copper")
  tab.click("Stack Plum")
  expect on_pot(tab) == ["Plum", "Copper"] and on_shelf(tab) == ["Cobalt", "Straw"]
  expect tab.is_focused("Lift Plum")
  tab.press("enter")
  expect on_pot(tab) == ["Copper"]
}

test "turning a lid right moves each sector to the next blurp, and turns its wheel" {
  tab = open_puzzle()
  expect notches(tab, "copper") == ["00202010", "00032003", "32000000"]
  tab.click("Turn Copper right")
  expect notches(tab, "copper") == ["32000000", "00202010", "00032003"]
  expect tab.attribute(css(".lid-copper .sector:first-child path"), "d")
    == strip([3, 2, 0, 0, 0, 0, 0, 0])
  expect (tab.attribute(css(".lid-copper .wheel"), "style") else "").contains(" 120deg")
  tab.click("Turn Copper left")
  tab.click("Turn Copper left")
  expect notches(tab, "copper") == ["00032003", "32000000", "00202010"]

  // It's still on the shelf, so the sound hasn't changed.
  expect verdicts(tab) == ["34 steps off", "20 steps off", "28 steps off"]
}

test "the charts add up the stacked lids, in either order" {
  tab = open_puzzle()
  (first, second) = each(("Stack Copper", "Stack Plum"), ("Stack Plum", "Stack Copper"))
  tab.click(first)
  tab.click(second)

  // Under "ah", Copper has 00032003 and Plum has 04444400.
  expect tab.attribute(css(".blurp:nth-child(2) .attempt"), "d")
    == outlines.curve([0, 4, 4, 7, 6, 4, 0, 3])
  expect tab.attribute(css(".blurp:nth-child(2) .target"), "d")
    == outlines.curve([3, 2, 0, 0, 3, 5, 3, 4])
  expect tab.texts(css(".blurp:nth-child(2) span.short")) == ["3", "1", "3", "1"]
  expect tab.texts(css(".blurp:nth-child(2) span.over")) == ["-2", "-4", "-7", "-3"]
  expect verdicts(tab) == ["23 steps off", "24 steps off", "24 steps off"]
}

test "the right lids at the right turns say every vowel" {
  tab = open_puzzle()
  solve(tab)
  expect tab.texts(css(".verdict q")) == ["oo", "ah", "ee"]
  expect verdicts(tab) == ["just right", "just right", "just right"]
}

test "a lid can be dragged onto the bare pot, and restacking changes no chart" {
  tab = open_puzzle()
  tab.drag("Move Plum", css(".on-pot ul"))
  wait(1s)
  tab.click("Stack Copper")
  expect on_pot(tab) == ["Copper", "Plum"]
  tab.press_in("Move Copper", "space")
  tab.press("down")
  tab.press("space")
  expect on_pot(tab) == ["Plum", "Copper"]
  expect verdicts(tab) == ["23 steps off", "24 steps off", "24 steps off"]
}

test "a click on a wheel turns that lid" {
  tab = open_puzzle()
  tab.click(css(".lid-plum .dial"))
  expect notches(tab, "plum") == ["03022000", "00003300", "04444400"]
}

// A finger or the mouse, which is holding a lid's handle by its middle.
data Hand { is_finger: Bool, lid: Text, x: F64, y: F64 }

fn scroll_page(tab: BrowserTab, pixels: F64) {
  tab.scroll_by(css(".charts"), 0.0, pixels)
  wait(1s)
}

fn take_hold(tab: BrowserTab, lid: Str, is_finger: Bool) -> Hand {
  handle = tab.bounding_box("Move {lid}")
  (x, y) = (handle.width / 2.0, handle.height / 2.0)
  if is_finger {
    tab.finger_down("Move {lid}", x, y)
  } else {
    tab.point_at("Move {lid}", x, y)
    tab.pointer_down()
  }

  wait(1s)
  Hand { is_finger, lid, x: handle.x + x, y: handle.y + y }
}

fn Hand.move_by(edit self, tab: BrowserTab, right: F64, down: F64) {
  @x += right
  @y += down
  page = tab.bounding_box(css("body"))
  if @is_finger {
    tab.finger_move(css("body"), @x - page.x, @y - page.y)
  } else {
    tab.point_at(css("body"), @x - page.x, @y - page.y)
  }

  wait(500ms)
}

fn Hand.is_on_handle(self, tab: BrowserTab) -> Bool {
  point = BoundingBox { x: @x, y: @y, width: 1.0, height: 1.0 }
  tab.count(css(".lifted")) == 1 and tab.bounding_box("Move {@lid}").overlaps(point)
}

test "at the bottom of the page, a lid's handle stays under the finger or the mouse" {
  (lesson, lid, width, height, is_finger) =
    each((5, "Straw", 390, 664, true), (12, "Chalk", 1280, 600, false))

  tab = open_on_device("/?puzzle={lesson}", width, height, is_finger)
  scroll_page(tab, 2000.0)
  expect tab.bounding_box(css("body")).y < -100.0
  var hand = take_hold(tab, lid, is_finger)
  hand.move_by(tab, 0.0, -100.0)
  expect hand.is_on_handle(tab)
}

test "dragging a lid sideways brings no scroll bar" {
  tab = open_on_device("/?puzzle=7", 1280, 800, false)
  page = tab.bounding_box(css("body"))
  var hand = take_hold(tab, "Plum", false)
  hand.move_by(tab, 30.0, 0.0)
  expect hand.is_on_handle(tab) and not tab.overflows_horizontally(css("html"))
  expect tab.bounding_box(css("body")) == page
}
