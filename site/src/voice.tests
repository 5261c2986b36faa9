import test_tabs { css, wait }
import ./listening { FakeSpeaker, played }
import ./reading { open_puzzle, solve }
import ./vowels

test "a right attempt is the target's sound, sample for sample, and a wrong one isn't"
    with test_tabs, Speaker = FakeSpeaker {} {
  tab = open_puzzle()
  expect played().is_empty()
  tab.click("Hear the target")
  tab.click("Hear the mud")
  solve(tab)
  wait(5s)
  [target, bare, right, word] = played() else panic("four sounds should have played")
  expect target == right and target != bare
  expect bare == synth.speak([[0; 8], [0; 8], [0; 8]])
  expect word == synth.slur(vowels.pronounce([:oo, :ah, :ee]))
}

test "the mud answers a run of moves once, and ignores a turn on the shelf"
    with test_tabs, Speaker = FakeSpeaker {} {
  tab = open_puzzle()
  tab.click("Stack Copper")
  tab.click("Turn Copper right")
  wait(5s)
  tab.click("Turn Plum right")
  wait(5s)
  expect played()
    == [synth.speak([[3, 2, 0, 0, 0, 0, 0, 0], [0, 0, 2, 0, 2, 0, 1, 0], [0, 0, 0, 3, 2, 0, 0, 3]])]
}

test "turning the sound off cuts it short, and the blurps still show"
    with test_tabs, Speaker = FakeSpeaker {} {
  tab = open_puzzle()
  tab.click("Hear the target")
  hushes = Speaker.hush.calls.size
  tab.click("Sound")
  expect Speaker.hush.calls.size == hushes + 1
  tab.click("Hear the mud")
  expect played().size == 1 and tab.texts(css(".sounding b")) == ["oo"]
}

test "a browser with no audio is told so" with test_tabs, Speaker = FakeSpeaker { works: false } {
  tab = open_puzzle()
  tab.click("Hear the target")
  expect tab.is_visible("This browser can't play sound, so go by the curves.")
}

test "each chart lights up in its turn, and a new sound starts from the first" with test_tabs {
  tab = open_puzzle()
  tab.click("Hear the target")
  wait(700ms)
  expect tab.texts(css(".hearing-target .sounding b")) == ["ah"]
  tab.click("Hear the mud")
  expect tab.texts(css(".sounding b")) == ["oo"] and tab.count(css(".hearing-target")) == 0
  wait(1300ms)
  expect tab.texts(css(".sounding b")) == ["ee"]
  wait(700ms)
  expect tab.count(css(".sounding")) == 0
}
