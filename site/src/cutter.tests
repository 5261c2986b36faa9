import sim
import ./lessons
import ./reading { notches_cut }

// These add up the notches and judge the result by themselves, without the code that they check.
fn plain_losses(cut: Puzzle, setting: [Int?], blurp: Int) -> List<Int> {
  var totals = List.filled(8, 0)
  for i, place in setting {
    turn = place else continue
    sector = cut.lids[i].sectors[(blurp - turn + cut.word.size) % cut.word.size]
    for band in 0..8 { totals[band] += sector[band] }
  }

  totals
}

fn is_exact(cut: Puzzle, setting: [Int?]) -> Bool {
  for blurp, vowel in cut.word {
    if plain_losses(cut, setting, blurp)[..] != vowel.losses[..] { return false }
  }

  true
}

// How many tenths of a decibel each band of the sound that's played seems to be below its loudest.
fn real_depths(losses: [Int]) -> List<Int> {
  slope = [0, 11, 28, 50, 67, 86, 107, 132]
  real = List.filled_by(8, band => 60 * losses[band] + slope[band])
  loudest = real.min() else 0
  real.map(loss => min(loss - loudest, 240))
}

// Whether some blurp's balance is off by three steps, and by 12 dB in the sound that's played.
fn sounds_wrong(cut: Puzzle, setting: [Int?]) -> Bool {
  for blurp, vowel in cut.word {
    losses = plain_losses(cut, setting, blurp)
    (said, wanted) = (real_depths(losses), real_depths(vowel.losses))
    errors = List.filled_by(8, band => losses[band] - vowel.losses[band]).sorted()
    shifts = List.filled_by(8, band => said[band] - wanted[band]).sorted()
    if errors[7] - errors[0] >= 3 and shifts[7] - shifts[0] >= 120 { return true }
  }

  false
}

fn setting_number(cut: Puzzle, number: Int) -> List<Int?> {
  base = cut.word.size + 1
  digits = List.filled_by(cut.lids.size, i => number / base.pow(i) % base)
  digits.map(digit => if digit == 0 { none } else { some(digit - 1) })
}

fn expect_fair_puzzle(recipe: Recipe) {
  cut = cut_puzzle(recipe) else panic("no fair puzzle was found")
  expect cut.word == recipe.word
  expect cut.lids.size == recipe.needed + recipe.spares
  expect cut.lids.all(lid => lid.sectors.size == recipe.word.size)
  expect cut.solution.count(place => place is not none) == recipe.needed
  expect cut.solution.any(place => (place else 0) != 0)
  expect is_exact(cut, cut.solution)
  for number in 0..(cut.word.size + 1).pow(cut.lids.size) {
    setting = setting_number(cut, number)
    expect sounds_wrong(cut, setting) or is_exact(cut, setting)
  }
}

test "every recipe gives a puzzle of its size, and no wrong setting of it is close" (
  recipe: Recipe,
) {
  set_time_limit(120s)
  expect_fair_puzzle(recipe)
}

test "so do the recipes that only the pot's own slope makes harder" {
  set_time_limit(120s)
  expect_fair_puzzle(
    each(
      Recipe { word: [:ah, :oo], needed: 3, spares: 0, seed: 22 },
      Recipe { word: [:er, :aa, :er], needed: 4, spares: 1, seed: 168 },
      Recipe { word: [:oo, :oo, :oo, :oo, :oh], needed: 4, spares: 2, seed: 1852 },
      lessons.Lesson.i_owe_you.recipe(),
    )
  )
}

test "a word that repeats one vowel can be cut with the most lids" {
  word = List.filled(each(2, 5), vowels.Vowel.all[each(0..7)])
  expect cut_puzzle(Recipe { word, needed: 4, spares: 2, seed: 1 }) is not none
}

test "a recipe always gives the same lids, and another seed gives others" {
  recipe = Recipe { word: [:oo, :ah, :ee], needed: 3, spares: 1, seed: 7 }
  expect cut_puzzle(recipe) == cut_puzzle(recipe)
  expect cut_puzzle(recipe) != cut_puzzle(Recipe { ..recipe, seed: 8 })
}

test "a link that's been shared keeps its lids, notch for notch" {
  expect notches_cut(Recipe { word: [:oo, :ah, :ee], needed: 3, spares: 1, seed: 7 }) == [
    "00202010 00032003 32000000",
    "40441000 00056014 32000000",
    "00202663 00000234 00020001",
    "00003300 04444400 03022000",
  ]
}

fn tries_for(word: Word, seed: Int) -> Int {
  (search(Recipe { word, needed: 4, spares: 2, seed }) else panic("no fair puzzle was found")).tries
}

// If a word takes n tries on average, the chance that a seed fails 50n times running is e^-50.
fn has_room_to_spare(word: Word, seed_count: Size) -> Bool {
  50 * List.filled_by(seed_count, seed => tries_for(word, seed)).sum() <= most_tries * seed_count
}

test "no pair of vowels takes over a fiftieth of the tries, on average" {
  set_time_limit(120s)
  expect has_room_to_spare([vowels.Vowel.all[each(0..7)], vowels.Vowel.all[each(0..7)]], 20)
}

// These are the hardest of each length that slow/survey_cutter.stet finds.
test "nor do the hardest longer words" {
  set_time_limit(120s)
  expect has_room_to_spare(List.filled(each(2, 3, 4), vowels.Vowel.oo) + [:oh], 10)
}

test "the seeds that ran out of tries, when there were a thousand, find their puzzles" {
  expect tries_for([:oo, :oh], 17_792) == 1576
  expect tries_for([:oh, :oo], 15_541) == 1180
}

test "a long word that takes hundreds of tries finds its puzzle" {
  expect tries_for([:oo, :oo, :oo, :oo, :oh], 1852) == 738
}

// Each setting that's tried allocates its stack, so the bytes count the work on any machine.
test "a hard link's unfair sets are dropped early, so it costs under 30 searches of every setting" {
  set_time_limit(120s)
  recipe = each(
    Recipe { word: [:oo, :oo, :oo, :oo, :oh], needed: 4, spares: 2, seed: 1852 },
    Recipe { word: [:oo, :oo, :oo, :oh, :oo], needed: 4, spares: 2, seed: 265 },
  )

  var found: Puzzle? = none
  all_tries = sim.bytes_allocated(() => { found = cut_puzzle(recipe) })
  cut = found else panic("no fair puzzle was found")
  one_search = sim.bytes_allocated(() => { _ = Puzzle.checked(cut.word, cut.lids, cut.solution) })
  expect 0 < all_tries < 30 * one_search
}

test "no lid is left without a notch, though this seed's first fair set had one" {
  recipe = Recipe { word: [:ah, :aa], needed: 4, spares: 0, seed: 87 }
  cut = cut_puzzle(recipe) else panic("no fair puzzle was found")
  expect cut.lids.all(lid => lid.sectors.any(sector => sector.any(notch => notch > 0)))
}
