// Asks for a tangle for every word, and shows how many get one and how near any comes to using up
// the cutter's tries. After changing the vowels, the model of the ear or the cutter, run:
//     stet build slow/survey_tangles.stet && tmp/survey_tangles
import parallel
import /site/src/cutter { Recipe, most_tries, search }
import /site/src/tangles { fewest_tangled, most_tangled }
import /site/src/vowels { longest_word, spell }
import ./survey_cutter { words_of }

const seed_count = 20

// How many tries each seed took, for those that found a tangle.
fn tries_by_seed(recipe: Recipe) -> List<Int> {
  List
    .filled_by(seed_count, seed => seed)
    .filter_map(seed => search(Recipe { ..recipe, seed })?.tries)
}

// Returns false if there's a word whose tangle could depend on luck.
fn survey(size: Int, needed: Int) -> Bool {
  words = words_of(size)
  tangled = parallel
    .map(
      words,
      word => (word, tries_by_seed(Recipe { word, needed, spares: 0, seed: 0, is_tangle: true })),
    )
    .filter(((_, tries)) => not tries.is_empty())
  Console.print(
    "Of {words.size} words of {size} vowels, {tangled.size} get a tangle of {needed} lids."
  )
  (mean, hardest) = tangled
      .map(((word, tries)) => (tries.sum() / tries.size, spell(word, "-")))
      .max()
    else return true
  Console.print("  The hardest is {hardest}, at {mean} tries on average.")
  50 * mean <= most_tries and tangled.all(((_, tries)) => tries.size == seed_count)
}

fn main() -> u8 {
  var is_sure = true
  for size in 2..=longest_word {
    for needed in fewest_tangled..=most_tangled {
      if not survey(size, needed) { is_sure = false }
    }
  }

  if is_sure { return 0 }
  Log.line("Some word takes over a fiftieth of the {most_tries} tries that the cutter has.")
  1
}
