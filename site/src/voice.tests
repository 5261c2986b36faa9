import random
import test_tabs { BrowserTab, css, open_tab, wait }
import ./lessons { Lesson }
import ./listening { FakeSpeaker, played }
import ./playing { click_each, open_puzzle, solve }
import ./reading { notches, on_pot, on_shelf }
import ./vowels

with test_tabs, Speaker = FakeSpeaker {}

test "a right attempt is the target's sound, sample for sample, and a wrong one isn't" {
  tab = open_puzzle()
  expect played().is_empty()
  tab.click("Hear the target")
  tab.click("Hear the mud")
  solve(tab)
  wait(5s)
  [target, bare, right, word] = played() else panic("four sounds should have played")
  expect target == right and target != bare
  expect bare == synth.speak([[0; 8], [0; 8], [0; 8]])
  expect word == synth.slur(vowels.pronounce([:oo, :ah, :ee]))
}

test "in every lesson, the solved mud sounds just like the frog, and then says the word" {
  set_time_limit(120s)
  lesson = Lesson.all[each(0..18)]
  tab = open_tab("/?puzzle={lesson.number()}")
  tab.click("Hear the target")
  for _ in 0..lesson.needed {
    if tab.is_enabled("Hint") { tab.click("Hint") }
  }

  wait(6s)
  tab.click("Say it again")
  blurps = lesson.word.map(vowel => vowel.losses)
  (apart, together) = (synth.speak(blurps), synth.slur(blurps))
  expect played() == [apart, apart, together, together]
}

test "a key or a poke plays the same sound as the button" {
  tab = open_puzzle()
  click_each(tab, ["Stack Plum", "Hear the target", "Hear the mud", css(".frog"), css(".pot")])

  for key in ["t", "m"] { tab.press(key) }
  [target, mud, ..] = played() else panic("the buttons should have played")
  expect target != mud and played() == [target, mud, target, mud, target, mud]
}

// Adds up the digits on the rims of the lids that are listed on the pot.
fn losses_shown(tab: BrowserTab) -> Utterance {
  bare: Losses = [0; 8]
  var blurps = List.filled(tab.count(css(".blurp")), bare)
  for title in on_pot(tab) {
    for blurp, digits in notches(tab, title.lower_ascii()) {
      for band in 0..8 { blurps[blurp][band] += Int(digits[band] - '0') }
    }
  }

  blurps
}

test "after each of a run of random moves, the mud says the sum of the rims shown on the pot" {
  set_time_limit(120s)
  number = each(2, 6, 8, 12)
  tab = open_tab("/?puzzle={number}")
  titles = on_shelf(tab)
  var rng = random.new(number)
  for _ in 0..20 {
    id = rng.below(titles.size)
    moves = [css("#toggle-{id}"), "Turn {titles[id]} left", "Turn {titles[id]} right"]
    tab.click(moves[rng.below(3)])
    tab.click("Hear the mud")
    expect played().last() == synth.speak(losses_shown(tab))
  }
}

test "the mud answers a run of moves once, and ignores a turn on the shelf" {
  tab = open_puzzle()
  tab.click("Stack Copper")
  tab.click("Turn Copper right")
  wait(5s)
  tab.click("Turn Plum right")
  wait(5s)
  expect played()
    == [synth.speak([[3, 2, 0, 0, 0, 0, 0, 0], [0, 0, 2, 0, 2, 0, 1, 0], [0, 0, 0, 3, 2, 0, 0, 3]])]
}

test "the mud answers a lid that's dragged onto the pot" {
  tab = open_puzzle()
  tab.drag("Move Copper", css(".on-pot ul"))
  wait(5s)
  expect played()
    == [synth.speak([[0, 0, 2, 0, 2, 0, 1, 0], [0, 0, 0, 3, 2, 0, 0, 3], [3, 2, 0, 0, 0, 0, 0, 0]])]
}

fn sounds_so_far() -> Int {
  wait(5s)
  played().size
}

test "the mud answers a restack on the shelf, and its Undo, but not a turn there" {
  tab = open_tab("/?puzzle=13")
  tab.point_at("Move Copper", 10.0, 20.0)
  tab.pointer_down()
  for y in [150.0, 280.0] { tab.point_at(css(".on-shelf ul"), 10.0, y) }
  tab.pointer_up()
  expect sounds_so_far() == 1 and on_shelf(tab) == ["Cobalt", "Straw", "Copper"]
  tab.click("Undo")
  expect sounds_so_far() == 2
  tab.click("Turn Straw left")
  expect sounds_so_far() == 2
}

test "a drop is no move, and is silent, if Undo has already put the held lid in that place" {
  tab = open_tab("/?puzzle=13")
  tab.click("Stack Copper")
  expect sounds_so_far() == 1
  tab.point_at("Move Copper", 10.0, 20.0)
  tab.pointer_down()
  for y in [10.0, 3.0] { tab.point_at(css(".lid-cobalt"), 10.0, y) }
  tab.press("u")
  expect sounds_so_far() == 2
  tab.point_at(css(".on-shelf ul"), 10.0, 5.0)
  expect tab.count(css(".lifted")) == 1
  tab.pointer_up()
  expect on_shelf(tab) == ["Copper", "Cobalt", "Straw"]
  expect sounds_so_far() == 2 and tab.is_disabled("Undo")
}

test "the mud answers a drag of a whole lap on the pot, and its Undo" {
  tab = open_tab("/?puzzle=2")
  tab.click("Stack Copper")
  expect sounds_so_far() == 1
  rim = css(".lid-copper .rim")
  tab.point_at(rim, 100.0, 20.0)
  tab.pointer_down()
  tab.point_at(rim, 340.0, 20.0)
  tab.pointer_up()
  expect sounds_so_far() == 2 and notches(tab, "copper")[0] == "00004443"
  tab.click("Undo")
  expect sounds_so_far() == 3 and notches(tab, "copper")[0] == "00004443"
  expect on_pot(tab) == ["Copper"]
}

test "turning the sound off cuts it short, and the blurps still show" {
  tab = open_puzzle()
  tab.click("Hear the target")
  hushes = Speaker.hush.calls.size
  tab.click("Sound")
  expect Speaker.hush.calls.size == hushes + 1
  tab.click("Hear the mud")
  expect played().size == 1 and tab.texts(css(".sounding b")) == ["oo"]
}

test "the sound starts on, and a reload or a second tab finds the switch as it was left" {
  tab = open_puzzle()
  expect tab.is_checked("Sound")
  tab.click("Sound")
  tab.reload()
  tab.click("Stack Copper")
  wait(5s)
  expect not tab.is_checked("Sound") and played().is_empty()
  expect not open_puzzle().is_checked("Sound")

  tab.click("Sound")
  tab.reload()
  tab.click("Hear the target")
  expect played() == [synth.speak(vowels.pronounce([:oo, :ah, :ee]))]
}

test "another tab's switch cuts this one's sound short, and keeps the rest from being played" {
  (tab, other) = (open_tab("/"), open_tab("/"))
  tab.click("Hint")
  wait(1s)
  hushes = Speaker.hush.calls.size
  other.click("Sound")
  wait(5s)

  // Each tab hushes its own loudspeaker, and the word doesn't follow the attempt.
  expect Speaker.hush.calls.size == hushes + 2 and played().size == 1
  expect not tab.is_checked("Sound")
}

test "the sound can be switched off when nothing can be saved" {
  tab = open_puzzle()
  tab.set_storage_full(true)
  click_each(tab, ["Sound", "Hear the target"])
  expect not tab.is_checked("Sound") and played().is_empty()
}

test "leaving a puzzle cuts its sound short, and nothing more of it is played" {
  tab = open_tab("/")
  tab.click("Hint")
  wait(1s)
  hushes = Speaker.hush.calls.size
  tab.click("Next lesson")
  wait(5s)
  expect Speaker.hush.calls.size == hushes + 1 and played().size == 1
}

test "a browser with no audio is told so" with Speaker = FakeSpeaker { works: false } {
  tab = open_puzzle()
  tab.click("Hear the target")
  expect tab.is_visible("This browser can't play sound, so go by the curves.")
}

test "a card plays its blurp of the target and then of the mud, and that's no move" {
  tab = open_tab("/")
  click_each(tab, ["Curves", "Stack Copper", "Compare blurp 1, oo"])
  wait(5s)
  heard = [synth.speak([vowels.Vowel.oo.losses]), synth.speak([vowels.Vowel.ah.losses])]
  expect played() == heard

  click_each(tab, ["Sound", "Compare blurp 1, oo"])
  wait(5s)
  expect played() == heard
  tab.click("Undo")
  expect on_pot(tab) == [] and tab.is_disabled("Undo")
}

test "a card shows whose blurp is playing, and answers to the keyboard" {
  tab = open_tab("/")
  tab.click("Stack Copper")
  tab.press_in("Compare blurp 3, ee", each("enter", "space"))
  expect tab.texts(css(".sounding b, .sounding .whose, .from-frog")) == ["ee", "ee", "The frog"]
  wait(700ms)
  expect tab.texts(css(".sounding b, .sounding .whose, .from-mud")) == ["oo", "ee", "Your mud"]
  wait(700ms)
  expect tab.count(css(".sounding, .whose")) == 0
  expect played() == [synth.speak([vowels.Vowel.ee.losses]), synth.speak([vowels.Vowel.oo.losses])]
}

test "a move cuts a card's blurps short, so the mud's old sound isn't played" {
  tab = open_puzzle()
  click_each(tab, ["Compare blurp 2, ah", "Stack Copper"])
  wait(5s)
  expect played() == [synth.speak([vowels.Vowel.ah.losses]), synth.speak(losses_shown(tab))]
}
