import test_tabs { BrowserTab, css, wait }
import ./playing { click_each, open_puzzle }
import ./reading { notches, on_shelf }

with test_tabs

const unturned = "00202010"
const turned_right = "32000000"
const turned_left = "00032003"

test "a rim follows a drag a sector at a time, until it's let go" {
  tab = open_puzzle()
  rim = css(".lid-copper .rim")
  tab.point_at(rim, 200.0, 20.0)
  tab.pointer_down()
  for (x, expected) in [(240.0, unturned), (320.0, turned_right), (80.0, turned_left)] {
    tab.point_at(rim, x, 20.0)
    expect notches(tab, "copper")[0] == expected
  }

  tab.pointer_up()
  tab.point_at(rim, 200.0, 20.0)
  expect notches(tab, "copper")[0] == turned_left
  expect on_shelf(tab) == ["Copper", "Cobalt", "Straw", "Plum"]
}

test "a lid in the picture turns with its near edge" {
  tab = open_puzzle()
  tab.click("Stack Copper")
  wait(1s)
  tab.point_at(css(".scene svg"), 230.0, 340.0)
  tab.pointer_down()
  tab.point_at(css(".scene svg"), 160.0, 340.0)
  tab.pointer_up()
  expect notches(tab, "copper")[0] == turned_right
}

test "a touch that's interrupted lets go of the lid" {
  tab = open_puzzle()
  rim = css(".lid-copper .rim")
  tab.finger_down(rim, 100.0, 20.0)
  tab.finger_move(rim, 220.0, 20.0)
  tab.cancel_touch()
  tab.point_at(rim, 340.0, 20.0)
  expect notches(tab, "copper")[0] == turned_right
}

test "a lid that's stacked by a key in mid-drag doesn't follow the pointer once it's let go" {
  tab = open_puzzle()
  tab.point_at(css(".lid-copper .rim"), 200.0, 20.0)
  tab.pointer_down()
  for key in ["s", "1"] { tab.press(key) }
  tab.point_at(css("header h2"), 5.0, 5.0)
  tab.pointer_up()
  wait(1s)
  tab.point_at(css(".lid-plum .rim"), 320.0, 20.0)
  expect notches(tab, "copper")[0] == unturned
}

test "a finger keeps its lid while a second one touches another" {
  tab = open_puzzle()
  rim = css(".lid-copper .rim")
  tab.finger_down(rim, 100.0, 20.0)
  tab.finger_down(css(".lid-plum .rim"), 100.0, 20.0, finger: 2)
  tab.finger_up(finger: 2)
  tab.finger_move(rim, 220.0, 20.0)
  expect notches(tab, "copper")[0] == turned_right
}

fn all_rims(tab: BrowserTab) -> List<List<Text>> {
  ["copper", "cobalt", "straw", "plum"].map(glaze => notches(tab, glaze))
}

fn sweep_over_lids(tab: BrowserTab) {
  for x in [100.0, 220.0, 340.0] {
    before = all_rims(tab)
    tab.point_at(css(".lid-straw .rim"), x, 20.0)
    expect all_rims(tab) == before
  }
}

// The keys can lift, stack or restack any lid while one is held, which redraws the rows.
test "whatever happens during a drag, no lid turns unless the press that's down began on it" {
  set_time_limit(120s)
  (target, x, y) = each((css(".lid-copper .rim"), 200.0, 20.0), (css(".scene svg"), 230.0, 340.0))
  keys = each("t", "s 1", "s 1 s 1", "s 2", "s 4 s 4")
  tab = open_puzzle()
  click_each(tab, ["Stack Copper", "Stack Plum"])
  wait(1s)
  tab.point_at(target, x, y)
  tab.pointer_down()
  for key in keys.split(' ') { tab.press(key) }
  wait(1s)
  tab.point_at(css("header h2"), 5.0, 5.0)
  tab.pointer_up()

  // A press that begins on the heading is carried across a rim, and then the bare pointer is.
  tab.pointer_down()
  sweep_over_lids(tab)
  tab.pointer_up()
  sweep_over_lids(tab)
}

fn drag_through(tab: BrowserTab, stops: [F64]) {
  rim = css(".lid-copper .rim")
  tab.point_at(rim, 200.0, 20.0)
  tab.pointer_down()
  for x in stops { tab.point_at(rim, x, 20.0) }
  tab.pointer_up()
}

test "a whole drag is one move to undo, and the next drag is another" {
  tab = open_puzzle()
  drag_through(tab, [80.0, 200.0, 320.0, 440.0])
  drag_through(tab, [80.0])
  for expected in [turned_right, turned_left] {
    expect notches(tab, "copper")[0] == expected
    tab.click("Undo")
  }

  expect notches(tab, "copper")[0] == unturned and tab.is_disabled("Undo")
}

test "a drag that ends where it began leaves nothing to undo" {
  tab = open_puzzle()
  tab.click("Turn Plum right")
  drag_through(tab, [320.0, 200.0])
  tab.click("Undo")
  expect notches(tab, "plum")[0] == "00003300" and tab.is_disabled("Undo")
}

test "Undo or Start again in mid-drag lets go of the lid" {
  tab = open_puzzle()
  rim = css(".lid-copper .rim")
  tab.point_at(rim, 200.0, 20.0)
  tab.pointer_down()
  tab.point_at(rim, 320.0, 20.0)
  tab.press(each("u", "shift+r"))
  tab.point_at(rim, 440.0, 20.0)
  expect notches(tab, "copper")[0] == unturned and tab.is_disabled("Undo")
}

// Two fingers that move together are a pinch, which the browser takes for itself.
test "a finger and the mouse that drag two lids at once make two moves" {
  tab = open_puzzle()
  dealt = all_rims(tab)
  (first, second) = (css(".lid-copper .rim"), css(".lid-plum .rim"))
  tab.finger_down(first, 100.0, 20.0)
  tab.point_at(second, 100.0, 20.0)
  tab.pointer_down()
  for x in [220.0, 340.0] {
    tab.finger_move(first, x, 20.0)
    tab.point_at(second, x, 20.0)
  }

  tab.pointer_up()
  tab.finger_up()
  expect notches(tab, "copper")[0] == turned_left and notches(tab, "plum")[0] == "04444400"
  for _ in 0..2 { tab.click("Undo") }
  expect all_rims(tab) == dealt and tab.is_disabled("Undo")
}
