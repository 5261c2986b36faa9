// Helpers that read a puzzle's figures back, most of them from the page.
import test_tabs { BrowserTab, css, open_blank_tab, open_tab }
import ./cutter { Recipe, cut_puzzle }

// This puzzle is "oo ah ee". Its solution has Copper turned twice, Straw as it is and Plum turned
// once, and Cobalt is a spare.
pub fn open_puzzle() -> BrowserTab { open_tab("/?puzzle=oo-ah-ee.3.1.7") }

pub fn open_on_device(address: Str, width: Int, height: Int, has_touch: Bool) -> BrowserTab {
  tab = open_blank_tab()
  if has_touch { tab.add_touch_screen() }
  tab.resize(width, height)
  tab.visit(address)
  tab
}

pub fn solve(tab: BrowserTab) {
  for label in [
    "Stack Copper", "Turn Copper left", "Stack Straw", "Stack Plum", "Turn Plum right",
  ] {
    tab.click(label)
  }
}

pub fn on_pot(tab: BrowserTab) -> List<Text> { tab.texts(css(".on-pot .lid b")) }

pub fn on_shelf(tab: BrowserTab) -> List<Text> { tab.texts(css(".on-shelf .lid b")) }

// Both lists of lids in their order, and every digit on their rims.
pub fn layout(tab: BrowserTab) -> (List<Text>, List<Text>, List<Text>) {
  (on_pot(tab), on_shelf(tab), tab.texts(css(".rim .digits")))
}

pub fn has_note(tab: BrowserTab) -> Bool { tab.is_visible("This puzzle is as you left it.") }

pub fn verdicts(tab: BrowserTab) -> List<Text> { tab.texts(css(".verdict small")) }

// The notches that a lid shows under each blurp.
pub fn notches(tab: BrowserTab, glaze: Str) -> List<Text> {
  digits = tab.texts(css(".lid-{glaze} .digits span"))
  List.filled_by(digits.size / 8, i => digits[i * 8..i * 8 + 8].join(""))
}

// Each lid that a recipe gives, as a run of digits for each of its sectors.
pub fn notches_cut(recipe: Recipe) -> List<Text> {
  cut = cut_puzzle(recipe) else panic("no fair puzzle was found")
  cut.lids.map(lid => lid.sectors.map(sector => sector.map(notch => "{notch}").join("")).join(" "))
}
