// Helpers that open the page and work its controls.
import test_tabs { BrowserTab, css, open_blank_tab, open_tab }

// This puzzle is "oo ah ee". Its solution has Copper turned twice, Straw as it is and Plum turned
// once, and Cobalt is a spare.
pub fn open_puzzle() -> BrowserTab { open_tab("/?puzzle=oo-ah-ee.3.1.7") }

pub fn open_on_device(address: Str, width: Int, height: Int, has_touch: Bool) -> BrowserTab {
  tab = open_blank_tab()
  if has_touch { tab.add_touch_screen() }
  tab.resize(width, height)
  tab.visit(address)
  tab
}

pub fn click_each(tab: BrowserTab, targets: [Str]) {
  for target in targets { tab.click(target) }
}

pub fn solve(tab: BrowserTab) {
  click_each(tab, [
    "Stack Copper", "Turn Copper left", "Stack Straw", "Stack Plum", "Turn Plum right",
  ])
}

pub fn choose_lesson(tab: BrowserTab, number: Int) {
  tab.click("Lessons")
  tab.click(css(".lessons a", showing: "Lesson {number} ·"))
}
