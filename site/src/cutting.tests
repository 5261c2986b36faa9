// Helpers that cut puzzles and set up boards, for the tests that need no page.
import ./board { Board }
import ./cutter { Recipe, cut_puzzle }
import ./puzzle { Puzzle }

pub fn puzzle_for(recipe: Recipe) -> Puzzle {
  cut_puzzle(recipe) else panic("no fair puzzle was found")
}

// Each lid that a recipe gives, as a run of digits for each of its sectors.
pub fn notches_cut(recipe: Recipe) -> List<Text> {
  lids = puzzle_for(recipe).lids
  lids.map(lid => lid.sectors.map(sector => sector.map(notch => "{notch}").join("")).join(" "))
}

pub const sample_recipe = Recipe { word: [:oo, :ah, :ee], needed: 3, spares: 1, seed: 7 }

pub fn sample_puzzle() -> Puzzle { puzzle_for(sample_recipe) }

pub type LidId = Int where 0 <= it < 4
pub type Step = toggle(LidId) | turn(LidId, i8) | move(LidId, Bool, LidId?) | hint

// The sample puzzle's board, after these moves from the deal.
pub fn board_after(steps: [Step]) -> Board {
  var board = Board(sample_puzzle())
  for step in steps {
    match step {
      :toggle(id) => board.toggle(id)
      :turn(id, clicks) => board.turn(id, clicks)
      :move(id, is_on_pot, above) => board.move(id, is_on_pot, above.map(other => Int(other)))
      :hint => _ = board.hint()
    }
  }

  board
}
