// Shows how near any word comes to using up the cutter's tries. It takes some minutes, so the gate
// doesn't run it. After changing the vowels, the model of the ear or the cutter, run:
//     stet build slow/survey_cutter.stet && tmp/survey_cutter
import parallel
import /site/src/cutter { Recipe, most_needed, most_spares, most_tries, search }
import /site/src/vowels { Vowel, Word, longest_word, spell }

const suspect_count = 60
const seed_count = 200

pub fn words_of(size: Int) -> List<Word> {
  count = Vowel.all.size
  List.filled_by(
    count.pow(size),
    n => List.filled_by(size, i => Vowel.all[n / count.pow(i) % count]),
  )
}

fn tries_for(recipe: Recipe) -> Int { search(recipe)?.tries else most_tries }

fn mean_tries(recipe: Recipe) -> Int {
  List.filled_by(seed_count, seed => tries_for(Recipe { ..recipe, seed })).sum() / seed_count
}

// Cuts every word of this size with every number of lids, and then tries the slowest of those with
// many seeds. Returns the worst average.
fn survey(size: Int) -> Int {
  var recipes = List<Recipe>()
  for seed, word in words_of(size) {
    for needed in 1..=most_needed {
      for spares in 0..=most_spares { recipes.push(Recipe { word, needed, spares, seed }) }
    }
  }

  tries = parallel.map(recipes, recipe => tries_for(recipe))
  slowest = List
    .filled_by(recipes.size, i => i)
    .sorted_by(i => -tries[i])[..suspect_count]
    .map(i => recipes[i])
  means = parallel.map(slowest, recipe => (mean_tries(recipe), spell(recipe.word, "-")))
  (mean, word) = means.max() else panic("there are suspects")
  Console.print(
    "Of {recipes.size} recipes with {size} vowels, {word} is hardest, at {mean} tries on average."
  )
  mean
}

fn main() -> u8 {
  worst = List.filled_by(longest_word - 1, i => survey(i + 2)).max() else panic("there are words")
  if 50 * worst <= most_tries { return 0 }
  Log.line("That's over a fiftieth of the {most_tries} tries that the cutter has.")
  1
}
