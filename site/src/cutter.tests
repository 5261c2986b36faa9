import sim
import ./cutting { notches_cut, puzzle_for }
import ./lessons

// These add up the notches and judge the result by themselves, without the code that they check.
fn plain_losses(cut: Puzzle, setting: [Int?], blurp: Int) -> List<Int> {
  var totals = List.filled(8, 0)
  for i, place in setting {
    turn = place else continue
    sector = cut.lids[i].sectors[(blurp - turn + cut.word.size) % cut.word.size]
    for band in 0..8 { totals[band] += sector[band] }
  }

  totals
}

fn is_exact(cut: Puzzle, setting: [Int?]) -> Bool {
  for blurp, vowel in cut.word {
    if plain_losses(cut, setting, blurp)[..] != vowel.losses[..] { return false }
  }

  true
}

// How many tenths of a decibel each band of the sound that's played seems to be below its loudest.
fn real_depths(losses: [Int]) -> List<Int> {
  slope = [0, 11, 28, 50, 67, 86, 107, 132]
  real = List.filled_by(8, band => 60 * losses[band] + slope[band])
  loudest = real.min() else 0
  real.map(loss => min(loss - loudest, 240))
}

// Whether some blurp's balance is off by three steps, and by 12 dB in the sound that's played.
fn sounds_wrong(cut: Puzzle, setting: [Int?]) -> Bool {
  for blurp, vowel in cut.word {
    losses = plain_losses(cut, setting, blurp)
    (said, wanted) = (real_depths(losses), real_depths(vowel.losses))
    errors = List.filled_by(8, band => losses[band] - vowel.losses[band]).sorted()
    shifts = List.filled_by(8, band => said[band] - wanted[band]).sorted()
    if errors[7] - errors[0] >= 3 and shifts[7] - shifts[0] >= 120 { return true }
  }

  false
}

fn setting_number(cut: Puzzle, number: Int) -> List<Int?> {
  base = cut.word.size + 1
  digits = List.filled_by(cut.lids.size, i => number / base.pow(i) % base)
  digits.map(digit => if digit == 0 { none } else { some(digit - 1) })
}

fn expect_fair_puzzle(recipe: Recipe) {
  cut = puzzle_for(recipe)
  expect cut.word == recipe.word
  expect cut.lids.size == recipe.needed + recipe.spares
  expect cut.lids.all(lid => lid.sectors.size == recipe.word.size)
  expect cut.solution.count(place => place is not none) == recipe.needed
  expect cut.solution.any(place => (place else 0) != 0)
  expect is_exact(cut, cut.solution)
  for number in 0..(cut.word.size + 1).pow(cut.lids.size) {
    setting = setting_number(cut, number)
    expect sounds_wrong(cut, setting) or is_exact(cut, setting)
  }
}

test "every ordinary recipe gives a puzzle of its size, and no wrong setting of it is close" (
  recipe: Recipe,
) {
  set_time_limit(120s)
  expect_fair_puzzle(Recipe { ..recipe, is_tangle: false })
}

test "so do the recipes that only the pot's own slope makes harder" {
  set_time_limit(120s)
  expect_fair_puzzle(
    each(
      Recipe { word: [:ah, :oo], needed: 3, spares: 0, seed: 22 },
      Recipe { word: [:er, :aa, :er], needed: 4, spares: 1, seed: 168 },
      Recipe { word: [:oo, :oo, :oo, :oo, :oh], needed: 4, spares: 2, seed: 1852 },
      lessons.Lesson.i_owe_you.recipe(),
    )
  )
}

test "a word that repeats one vowel can be cut with the most lids" {
  word = List.filled(each(2, 5), vowels.Vowel.all[each(0..7)])
  expect cut_puzzle(Recipe { word, needed: 4, spares: 2, seed: 1 }) is not none
}

test "a recipe always gives the same lids, and another seed gives others" {
  recipe = Recipe { word: [:oo, :ah, :ee], needed: 3, spares: 1, seed: 7 }
  expect cut_puzzle(recipe) == cut_puzzle(recipe)
  expect cut_puzzle(recipe) != cut_puzzle(Recipe { ..recipe, seed: 8 })
}

test "a link that's been shared keeps its lids, notch for notch" {
  expect notches_cut(Recipe { word: [:oo, :ah, :ee], needed: 3, spares: 1, seed: 7 }) == [
    "00202010 00032003 32000000",
    "40441000 00056014 32000000",
    "00202663 00000234 00020001",
    "00003300 04444400 03022000",
  ]
}

fn tries_for(word: Word, seed: Int) -> Int {
  (search(Recipe { word, needed: 4, spares: 2, seed }) else panic("no fair puzzle was found")).tries
}

// If a word takes n tries on average, the chance that a seed fails 50n times running is e^-50.
fn has_room_to_spare(word: Word, seed_count: Size) -> Bool {
  50 * List.filled_by(seed_count, seed => tries_for(word, seed)).sum() <= most_tries * seed_count
}

test "no pair of vowels takes over a fiftieth of the tries, on average" {
  set_time_limit(120s)
  expect has_room_to_spare([vowels.Vowel.all[each(0..7)], vowels.Vowel.all[each(0..7)]], 20)
}

// These are the hardest of each length that slow/survey_cutter.stet finds.
test "nor do the hardest longer words" {
  set_time_limit(120s)
  expect has_room_to_spare(List.filled(each(2, 3, 4), vowels.Vowel.oo) + [:oh], 10)
}

test "the seeds that ran out of tries, when there were a thousand, find their puzzles" {
  expect tries_for([:oo, :oh], 17_792) == 1576
  expect tries_for([:oh, :oo], 15_541) == 1180
}

test "a long word that takes hundreds of tries finds its puzzle" {
  expect tries_for([:oo, :oo, :oo, :oo, :oh], 1852) == 738
}

// Each setting that's tried allocates its stack, so the bytes count the work on any machine.
test "a hard link's unfair sets are dropped early, so it costs under 30 searches of every setting" {
  set_time_limit(120s)
  recipe = each(
    Recipe { word: [:oo, :oo, :oo, :oo, :oh], needed: 4, spares: 2, seed: 1852 },
    Recipe { word: [:oo, :oo, :oo, :oh, :oo], needed: 4, spares: 2, seed: 265 },
  )

  var found: Puzzle? = none
  all_tries = sim.bytes_allocated(() => { found = cut_puzzle(recipe) })
  cut = found else panic("no fair puzzle was found")
  one_search = sim.bytes_allocated(() => { _ = Puzzle.checked(cut.word, cut.lids, cut.solution) })
  expect 0 < all_tries < 30 * one_search
}

test "no lid is left without a notch, though this seed's first fair set had one" {
  recipe = Recipe { word: [:ah, :aa], needed: 4, spares: 0, seed: 87 }
  cut = puzzle_for(recipe)
  expect cut.lids.all(lid => lid.sectors.any(sector => sector.any(notch => notch > 0)))
}

fn tangle_of(word: Word, needed: NeededCount, seed: Int) -> Recipe {
  Recipe { word, needed, spares: 0, seed, is_tangle: true }
}

fn plainly_fits(cut: Puzzle, setting: [Int?]) -> Bool {
  for blurp, vowel in cut.word {
    for band, loss in plain_losses(cut, setting, blurp) {
      if loss > vowel.losses[band] { return false }
    }
  }

  true
}

// This tries every setting. Just one says the word, each lid alone fits at two turns or more, and
// some two lids fit together though they aren't both turned as in the answer.
fn expect_tangle(recipe: Recipe) {
  expect_fair_puzzle(recipe)
  cut = puzzle_for(recipe)
  settings = List.filled_by((cut.word.size + 1).pow(cut.lids.size), n => setting_number(cut, n))
  expect settings.filter(setting => is_exact(cut, setting)) == [cut.solution]

  fitting = settings.filter(setting => plainly_fits(cut, setting))
  alone = fitting.filter(setting => setting.count(place => place is not none) == 1)
  for id in 0..cut.lids.size { expect alone.count(setting => setting[id] is not none) >= 2 }

  pairs = fitting.filter(setting => setting.count(place => place is not none) == 2)
  expect pairs.any(pair => {
    List.filled_by(pair.size, id => pair[id] is not none and pair[id] != cut.solution[id]).has(true)
  })
}

test "a word gets a fair tangle, unless it repeats itself or has no room for one" (
  word: Word,
  has_four: Bool,
  seed: Int,
) {
  set_time_limit(120s)
  recipe = tangle_of(word, if has_four { 4 } else { 3 }, seed)
  if possible_decoys(word, recipe.needed).is_empty() {
    expect cut_puzzle(recipe) is none
  } else {
    expect_tangle(recipe)
  }
}

test "oo ah ee er gets a tangle of four lids from any seed" (seed: Int) {
  set_time_limit(120s)
  expect_tangle(tangle_of([:oo, :ah, :ee, :er], 4, seed))
}

test "these words get no tangle, but each gets an ordinary puzzle" {
  words: List<Word> = [[:oo, :ee], [:oo, :ah, :ee], [:ee, :oh, :ee, :oh], [:ah, :ah, :ah, :ah, :ah]]
  recipe = tangle_of(words[each(0..4)], each(3, 4), 1)
  expect cut_puzzle(recipe) is none
  expect_fair_puzzle(Recipe { ..recipe, is_tangle: false })
}

fn five_vowels(number: Int) -> Word {
  List.filled_by(5, i => vowels.Vowel.all[number / 7.pow(i) % 7])
}

// slow/survey_tangles.stet cuts them all.
test "over 60% of five-vowel words have room for four lids, and a sample of those get a tangle" {
  set_time_limit(120s)
  roomy = List
    .filled_by(16_807, n => five_vowels(n))
    .filter(word => not possible_decoys(word, 4).is_empty())
  expect roomy.size == 10_745
  for i in 0..roomy.size by 50 { expect cut_puzzle(tangle_of(roomy[i], 4, i)) is not none }
}

test "a tangle's link keeps its lids, notch for notch" {
  expect notches_cut(tangle_of([:oo, :ah, :ee, :er], 4, 7)) == [
    "10000003 03104000 00000000 00026311",
    "02000100 00330000 00130144 00000334",
    "20000030 01202411 20000010 03230011",
    "00200002 00000010 00003401 00030000",
  ]
}

// This is the worst of 5,000 seeds for each of the hardest words. The work is counted as it is
// above.
test "the slowest tangle, and a refusal, cost less than the slowest ordinary link" {
  set_time_limit(120s)
  slowest = tangle_of([:oo, :oh, :ee, :oh, :oo], 3, 3430)
  expect search(slowest)?.tries == 3935

  ordinary = Recipe { word: [:oo, :oo, :oo, :oh, :oo], needed: 4, spares: 2, seed: 265 }
  limit = sim.bytes_allocated(() => { _ = cut_puzzle(ordinary) })
  for recipe in [
    slowest,
    tangle_of(List.filled(5, vowels.Vowel.oo), 4, 1),
    tangle_of([:oo, :ah, :ee, :ee, :ee], 4, 1),
  ] {
    // The panel cuts a tangle once to see that there is one, and again to open it.
    expect 2 * sim.bytes_allocated(() => { _ = cut_puzzle(recipe) }) < limit
  }
}

test "the last six lessons are tangles" { expect_tangle(lessons.Lesson.all[each(12..18)].recipe()) }

// No word of two vowels has a tangle, so these are all the sizes that one can have.
test "a tangle of any size leads to another word's" (seed: Int) {
  set_time_limit(120s)
  words: List<Word> = [[:oo, :ah, :eh], [:oo, :er, :eh, :ee], [:ah, :ee, :oo, :eh, :ee]]
  like = tangle_of(words[each(0..3)], each(3, 4), 1)
  var rng = random.new(seed)
  next = another_like(like, edit rng)
  cut = puzzle_for(next)
  expect next.is_tangle and cut.word != like.word
  expect cut.word.size == like.word.size and cut.lids.size == like.needed
}

test "no word of two vowels has a tangle" {
  word: Word = [Vowel.all[each(0..7)], Vowel.all[each(0..7)]]
  expect cut_puzzle(tangle_of(word, each(3, 4), 1)) is none
}
