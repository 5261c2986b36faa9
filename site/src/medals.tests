import test_tabs { BrowserTab, css, open_blank_tab, open_tab, wait }
import ./listening { FakeSpeaker }
import ./playing { choose_lesson, click_each, open_puzzle, solve }
import ./reading { has_note, kicker, on_pot, verdicts }
import ./speaker { Speaker }

with test_tabs, Speaker = FakeSpeaker {}

fn award_shown(tab: BrowserTab) -> List<Text> { tab.texts(css(".victory p")) }

test "solving with the curves earns two stars, and hiding them for the last move earns no more" {
  tab = open_puzzle()
  tab.click("Stack Cobalt")
  solve(tab)
  tab.click("Curves")
  tab.click("Lift Cobalt")
  expect award_shown(tab) == ["★★☆ Solved with no hints"]
}

test "solving by ear earns three stars, which looking afterward doesn't take away" {
  tab = open_puzzle()
  expect tab.count(css(".blurp svg")) == 3
  tab.click("Curves")
  tab.reload()
  expect tab.count(css(".blurp svg, .to-cut")) == 0
  expect verdicts(tab) == ["not yet", "not yet", "not yet"]
  solve(tab)
  click_each(tab, ["Curves", "Lift Plum", "Stack Plum"])
  expect award_shown(tab) == ["★★★ Solved with no hints or curves"]
}

test "the Sound switch costs no star, from this tab or another" {
  (tab, other) = (open_tab("/"), open_tab("/"))
  click_each(tab, ["Curves", "Sound", "Stack Copper", "Sound"])
  other.click("Sound")
  tab.click("Turn Copper right")
  expect award_shown(tab) == ["★★★ Solved with no hints or curves"]
}

test "a peek at the curves between two moves counts" {
  tab = open_puzzle()
  click_each(tab, ["Curves", "Stack Cobalt", "Curves", "Curves", "Lift Cobalt"])
  solve(tab)
  expect award_shown(tab) == ["★★☆ Solved with no hints"]
}

test "a peek counts while the pot is bare, too" {
  tab = open_tab("/")
  click_each(tab, ["Curves", "Turn Copper right", "Curves", "Curves", "Stack Copper"])

  expect award_shown(tab) == ["★★☆ Solved with no hints"]
}

test "a peek counts when it's another tab that switches the curves on" {
  (tab, other) = (open_tab("/"), open_tab("/"))
  click_each(tab, ["Curves", "Stack Copper"])
  other.click("Curves")
  expect tab.count(css(".blurp svg")) == 3
  other.click("Curves")
  tab.click("Turn Copper right")
  expect award_shown(tab) == ["★★☆ Solved with no hints"]
}

test "dragging a lid onto the pot is a move, and one that solves the lesson earns its stars" {
  tab = open_tab("/")
  tab.drag("Move Copper", css(".on-pot ul"))
  wait(1s)
  click_each(tab, ["Curves", "Lift Copper", "Turn Copper right"])
  tab.drag("Move Copper", css(".on-pot ul"))
  wait(1s)
  expect award_shown(tab) == ["★★☆ Solved with no hints"]
}

type Step = turn | toggle | hint | curves | curves_in_other_tab | reload | undo | start_again
type Steps = List<Step> where it.size <= 8

// This goes by what's on the screen, and not by what the page thinks that it has shown.
test "the stars, shown and saved, go by the help that was seen from the first move on" (
  starts_by_ear: Bool,
  steps: Steps,
) {
  set_time_limit(120s)
  (tab, other) = (open_tab("/?puzzle=1"), open_tab("/?puzzle=2"))
  if starts_by_ear { tab.click("Curves") }
  var has_moved = false, saw_curves = false, had_hint = false

  // The steps at the end solve the lesson from anywhere.
  for step in steps + [:turn, :turn, :turn, :toggle, :turn, :turn] {
    match step {
      :turn => tab.click("Turn Copper left")
      :toggle => tab.click(css("#toggle-0"))
      :hint => tab.click("Hint")
      :curves => tab.click("Curves")
      :curves_in_other_tab => other.click("Curves")
      :reload => tab.reload()
      :undo => tab.press("u")
      :start_again => tab.click("Start again")
    }

    is_afresh = step == :start_again or (step == :reload and not has_note(tab))
    has_moved = step is :turn | :toggle | :hint or (has_moved and not is_afresh)
    had_hint = step == :hint or (has_moved and had_hint)
    saw_curves = has_moved and (saw_curves or tab.count(css(".blurp svg")) > 0)
    if tab.count(css(".victory")) > 0 { break }
  }

  stars = if had_hint { "★☆☆" } else if saw_curves { "★★☆" } else { "★★★" }
  expect tab.texts(css(".victory .stars")) == [stars]
  tab.reload()
  tab.click("Lessons")
  expect tab.texts(css(".lessons .result")) == ["{stars} Why?"]
}

test "each hint places one lid and says which, until the puzzle is solved" {
  tab = open_puzzle()
  tab.click("Stack Cobalt")
  tab.click("Hint")
  expect tab.is_visible("Cobalt is a spare, so leave it on the shelf.") and on_pot(tab) == []
  tab.click("Hint")
  expect tab.is_visible("Copper goes on the pot, turned just like this.")
  tab.click("Stack Straw")
  expect tab.count(css(".hint-note")) == 0
  tab.click("Hint")
  expect award_shown(tab) == ["★☆☆ Solved with a hint"] and tab.is_disabled("Hint")
}

// "Yo-yo" is said with Copper, Cobalt and Moss all turned once, or all turned three times.
test "a hint finishes whichever right answer the player is one lid from" {
  direction = each("left", "right")
  tab = open_tab("/?puzzle=8")
  for title in ["Copper", "Cobalt"] { tab.click("Turn {title} {direction}") }
  for title in ["Copper", "Cobalt", "Moss"] { tab.click("Stack {title}") }
  tab.click("Hint")
  expect tab.texts(css(".victory q")) == ["Yo-yo"]
}

test "a hint comes back with its stack, until Start again" {
  tab = open_tab("/?puzzle=2")
  click_each(tab, ["Curves", "Hint"])
  if each(true, false) {
    tab.reload()
  } else {
    choose_lesson(tab, 1)
    tab.back()
  }

  click_each(tab, ["Turn Cobalt right", "Stack Cobalt"])
  expect award_shown(tab) == ["★☆☆ Solved with a hint"]
  click_each(tab, ["Start again", "Stack Copper"])
  tab.reload()
  click_each(tab, ["Turn Cobalt right", "Stack Cobalt"])
  expect award_shown(tab) == ["★★★ Solved with no hints or curves"]
}

test "a hint still leaves one star after two reloads with the curves on" {
  tab = open_tab("/?puzzle=2")
  tab.click("Hint")
  for _ in 0..2 { tab.reload() }
  click_each(tab, ["Turn Cobalt right", "Stack Cobalt"])
  expect award_shown(tab) == ["★☆☆ Solved with a hint"]
}

test "a peek at the curves after the last move comes back with the stack" {
  tab = open_tab("/?puzzle=1")
  click_each(tab, ["Curves", "Stack Copper", "Curves", "Curves"])
  tab.reload()
  tab.click("Turn Copper right")
  expect award_shown(tab) == ["★★☆ Solved with no hints"]
}

test "curves in another puzzle cost a kept stack a star only if they're still on when it comes back" {
  (are_left_on, stars) = each((false, "★★★"), (true, "★★☆"))
  tab = open_puzzle()
  tab.click("Curves")
  choose_lesson(tab, 1)
  tab.click("Stack Copper")
  tab.back()
  tab.click("Curves")
  if not are_left_on { tab.click("Curves") }
  tab.forward()
  if are_left_on { tab.click("Curves") }
  tab.reload()
  tab.click("Turn Copper right")
  expect tab.texts(css(".victory .stars")) == [stars]
}

test "the curves' switch doesn't change which tab's stack is kept, or give it the other's hint" {
  (tab, other) = (open_tab("/?puzzle=2"), open_tab("/?puzzle=2"))
  click_each(tab, ["Curves", "Hint"])
  other.click("Stack Cobalt")
  other.close()
  click_each(tab, ["Curves", "Curves"])
  tab.reload()
  expect on_pot(tab) == ["Cobalt"]
  click_each(tab, ["Turn Cobalt right", "Stack Copper"])
  expect award_shown(tab) == ["★★☆ Solved with no hints"]
}

test "a puzzle that opens as it was dealt earns its stars afresh" {
  tab = open_tab("/?puzzle=2")
  click_each(tab, ["Hint", "Undo", "Curves"])
  tab.reload()
  click_each(tab, ["Stack Copper", "Turn Cobalt right", "Stack Cobalt"])
  expect award_shown(tab) == ["★★★ Solved with no hints or curves"]
}

test "a hint in one puzzle isn't held against the next" {
  tab = open_puzzle()
  choose_lesson(tab, 1)
  tab.click("Hint")
  tab.back()
  solve(tab)
  expect award_shown(tab) == ["★★☆ Solved with no hints"]
}

test "the curves stay off in the next puzzle, and having seen them in the last isn't held against it" {
  tab = open_puzzle()
  click_each(tab, ["Stack Plum", "Curves"])
  choose_lesson(tab, 1)

  expect tab.count(css(".blurp svg")) == 0
  click_each(tab, ["Stack Copper", "Turn Copper right"])
  expect award_shown(tab) == ["★★★ Solved with no hints or curves"]
}

test "a solved lesson stays open, and the next visit starts at the one after" {
  tab = open_tab("/")
  tab.click("Hint")
  expect tab.texts(css(".victory q")) == ["Why?"]
  tab.reload()
  expect tab.texts(css("header em")) == ["oo, ee"]
  tab.click("Lessons")
  expect tab.texts(css(".lessons .result")) == ["★☆☆ Why?"]
}

test "stars that were saved for a lesson are kept, whatever its lids are now" {
  tab = open_blank_tab()
  tab.store(:local, "progress", `{"medals":{"i_owe_you":"by_ear"}}`)
  tab.visit("/?puzzle=12")
  expect kicker(tab) == "lesson 12 of 18 · use 4 of the 6 lids"
  for _ in 0..4 { tab.click("Hint") }
  expect award_shown(tab) == ["★☆☆ Solved with a hint"]
  tab.click("Lessons")
  expect tab.texts(css(".lessons .result")) == ["★★★ I owe you"]
}

test "progress that can't be read starts the course again" {
  tab = open_blank_tab()
  tab.store(:local, "progress", "mud")
  tab.visit("/")
  expect tab.texts(css("header em")) == ["oo, ah, ee"]
}

// Opens the address with no puzzle, for a player with two stars in each of these lessons.
fn open_with_stars_in(names: Str) -> BrowserTab {
  medals = names.split(' ').list().map(name => "\"{name}\":\"unaided\"").join(",")
  tab = open_blank_tab()
  tab.store(:local, "progress", "\{\"medals\":\{{medals}}}")
  tab.visit("/")
  tab
}

const first_twelve = "why whee yeah wow hour yay wire yo_yo away oh_yeah iowa i_owe_you"

test "a player with stars in lessons 1 to 12 keeps them, and starts at the first tangle" {
  tab = open_with_stars_in(first_twelve)
  expect tab.texts(css("header em")) == ["oo, er, eh, ee"]
  for _ in 0..3 { tab.click("Hint") }
  expect tab.texts(css(".victory q")) == ["Hooray!"]
  tab.click("Lessons")
  expect tab.texts(css(".lessons .stars")).join(" ") == "★★☆ ".repeat(12) + "★☆☆"
}

test "a player with stars in all eighteen lessons starts at the first" {
  tab = open_with_stars_in("{first_twelve} hooray oh_wow highway higher area who_are_you")
  expect kicker(tab).starts_with("lesson 1 of 18")
  tab.click("Lessons")
  expect tab.count(css(".lessons .stars")) == 18
}

test "pressing a card while the curves show costs no star" {
  tab = open_tab("/")
  click_each(tab, [
    "Compare blurp 1, oo",
    "Curves",
    "Stack Copper",
    "Compare blurp 2, ah",
    "Turn Copper right",
  ])

  expect award_shown(tab) == ["★★★ Solved with no hints or curves"]
}
