// Helpers that cut puzzles, for the tests that need no page.
import ./cutter { Recipe, cut_puzzle }

// Each lid that a recipe gives, as a run of digits for each of its sectors.
pub fn notches_cut(recipe: Recipe) -> List<Text> {
  cut = cut_puzzle(recipe) else panic("no fair puzzle was found")
  cut.lids.map(lid => lid.sectors.map(sector => sector.map(notch => "{notch}").join("")).join(" "))
}
