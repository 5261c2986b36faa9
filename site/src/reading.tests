// Helpers that read back what the page shows.
import test_tabs { BrowserTab, css }

// The line above the task, which the style sheet puts in capitals.
pub fn kicker(tab: BrowserTab) -> Text { tab.texts(css(".kicker"))[0].lower_ascii() }

pub fn on_pot(tab: BrowserTab) -> List<Text> { tab.texts(css(".on-pot .lid b")) }

pub fn on_shelf(tab: BrowserTab) -> List<Text> { tab.texts(css(".on-shelf .lid b")) }

// Both lists of lids in their order, and every digit on their rims.
pub fn layout(tab: BrowserTab) -> (List<Text>, List<Text>, List<Text>) {
  (on_pot(tab), on_shelf(tab), tab.texts(css(".rim .digits")))
}

pub fn has_note(tab: BrowserTab) -> Bool { tab.is_visible("This puzzle is as you left it.") }

pub fn verdicts(tab: BrowserTab) -> List<Text> { tab.texts(css(".verdict small")) }

// The notches that a lid shows under each blurp.
pub fn notches(tab: BrowserTab, glaze: Str) -> List<Text> {
  by_blurp(tab.texts(css(".lid-{glaze} .digits span")))
}

// The numbers under each blurp's chart.
pub fn to_cut(tab: BrowserTab) -> List<Text> { by_blurp(tab.texts(css(".to-cut span"))) }

fn by_blurp(digits: [Text]) -> List<Text> {
  List.filled_by(digits.size / 8, i => digits[i * 8..i * 8 + 8].join(""))
}
