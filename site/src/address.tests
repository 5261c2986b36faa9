import test_tabs { css, open_tab, role }
import ./playing { choose_lesson }
import ./reading { kicker, notches, on_shelf }

with test_tabs

test "a damaged link says so, and opens a lesson" {
  tab = open_tab("/?puzzle=oo-ah.9.9.9")
  expect tab.texts(role(:alert))
    == ["That link isn't one of the mud's puzzles, so here's a lesson."]
  expect on_shelf(tab) == ["Copper"]
}

test "a link opens even if its lids take over a thousand tries, or its seed is huge" {
  set_time_limit(120s)
  seed = each(17_792, Int.max_value(), -Int.max_value() - 1)
  tab = open_tab("/?puzzle=oo-oh.4.2.{seed}")
  expect tab.texts(css(".blurp b")) == ["oo", "oh"] and on_shelf(tab).size == 6
}

test "a tangle's link opens its lids, says what it is, and can be solved" {
  tab = open_tab("/?puzzle=oo-ah-ee-er.4.t.7")
  expect kicker(tab) == "a made-up word · a tangle · use 4 lids"
  expect notches(tab, "copper") == ["10000003", "03104000", "00000000", "00026311"]
  expect tab.count(role(:alert)) == 0
  for _ in 0..4 { tab.click("Hint") }
  expect tab.texts(css(".victory q")) == ["oo-ah-ee-er"] and on_shelf(tab) == []
}

fn three_rims_at(link: Str) -> List<Text> {
  tab = open_tab("/?puzzle={link}")
  ["copper", "cobalt", "straw"].map(glaze => notches(tab, glaze).join(" "))
}

test "a link deals the lids that it always has" {
  expect three_rims_at("er-aa.1.2.5")
    == ["00033020 03130101", "32033023 20330156", "30023000 23330000"]
  expect three_rims_at("oo-ah-eh.3.t.1")
    == ["02002533 10003110 00210110", "00141003 01000033 20000013", "20003000 00254100 02000411"]
}

test "a link with no tangle says so, and opens the lesson that a bad link would" {
  tab = open_tab("/?puzzle=oo-ee.4.t.1")
  [alert] = tab.texts(role(:alert)) else panic("there should be one alert")
  expect alert.starts_with("No tangle was found for that link's vowels, so here's a lesson.")
  expect tab.texts(css("header em")) == ["oo, ah, ee"] and on_shelf(tab) == ["Copper"]

  tab.click("Hint")
  tab.reload()
  expect kicker(tab).starts_with("lesson 2 ")
  choose_lesson(tab, 4)
  expect tab.count(role(:alert)) == 0
  tab.back()
  expect tab.count(role(:alert)) == 1 and tab.texts(css("header em")) == ["oo, ee"]
}

test "a link to a tangle of two lids is a bad link" {
  tab = open_tab("/?puzzle=oo-ah-ee-er.2.t.7")
  expect tab.texts(role(:alert))
    == ["That link isn't one of the mud's puzzles, so here's a lesson."]
}
