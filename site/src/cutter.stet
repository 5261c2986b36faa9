// Cuts lids for a word. This only proposes them. `Puzzle.checked` decides whether they're fair, and
// `checked_tangle` whether they're a tangle too.
import random { Rng }
import ./bands { Losses, band_count }
import ./lids { Lid, Sector, deepest_notch }
import ./puzzle { Puzzle, Setting }
import ./tangles { checked_tangle, fewest_tangled, is_tangle }
import ./vowels { Vowel, Word }

// The hardest words, such as "oo oh" with six lids, get a fair set in about one try in 280.
// The odds against this many failures in a row are over 10^45 to one.
pub const most_tries = 30_000
const widest_bite = 3

// The page picks its seeds from this many, which keeps links short.
pub const seed_count = 100_000

pub const most_needed = 4
pub const most_spares = 2

pub type NeededCount = Int where 1 <= it <= most_needed
pub type SpareCount = Int where 0 <= it <= most_spares

// A recipe always gives the same puzzle. Its spare lids are no part of the solution.
pub data Recipe {
  word: Word,
  needed: NeededCount,
  spares: SpareCount,
  seed: Int,
  is_tangle: Bool = false,
} where not is_tangle or (needed >= fewest_tangled and spares == 0)

// For each lid of a tangle, how many clicks past its place in the answer it fits again.
type Decoys = List<Int>

// A lid, and where it goes in the solution.
data Piece { lid: Lid, place: Int? }

// A fair puzzle, and how many sets of lids were cut to find it.
pub data Found { puzzle: Puzzle, tries: Int }

// Every word has an ordinary puzzle, but many have no tangle.
pub fn cut_puzzle(recipe: Recipe) -> Puzzle? {
  claim if result is some(puzzle) { puzzle.word == recipe.word }
  claim if recipe.is_tangle and result is some(puzzle) {
    is_tangle(puzzle.word, puzzle.lids, puzzle.solution)
  }

  search(recipe).map(found => found.puzzle)
}

// A recipe like this one, for vowels that are picked at random.
pub fn another_like(like: Recipe, edit rng: Rng) -> Recipe {
  claim result.word.size == like.word.size
  claim result == Recipe { ..like, word: result.word, seed: result.seed }
  claim if like.is_tangle { result.word != like.word and cut_puzzle(result) is not none }

  // Tangles of three vowels and three lids are the rarest, and one pick in 42 gets a new one.
  for _ in 0..most_tries {
    recipe = Recipe {
      ..like,
      word: rng.sample(Vowel.all, like.word.size),
      seed: rng.below(seed_count),
    }

    if not like.is_tangle or (recipe.word != like.word and cut_puzzle(recipe) is not none) {
      return recipe
    }
  }

  panic("no other word of this size has a tangle")
}

pub fn search(recipe: Recipe) -> Found? {
  if recipe.is_tangle { search_tangled(recipe) } else { search_ordinary(recipe) }
}

fn search_ordinary(recipe: Recipe) -> Found? {
  var rng = random.new(recipe.seed)
  for tries in 1..=most_tries {
    (lids, solution) = deal(recipe, cut_set(recipe.word, recipe.needed, edit rng), edit rng)
    if Puzzle.checked(recipe.word, lids, solution) is some(puzzle) {
      return Found { puzzle, tries }
    }
  }

  none
}

fn search_tangled(recipe: Recipe) -> Found? {
  plans = possible_decoys(recipe.word, recipe.needed)

  // This word has no tangle, so it's refused without a single try.
  if plans.is_empty() { return none }

  var rng = random.new(recipe.seed)
  for tries in 1..=most_tries {
    decoys = rng.choice(plans) else panic("there are plans")
    (lids, solution) = deal(recipe, cut_tangled_set(recipe.word, decoys, edit rng), edit rng)
    if checked_tangle(recipe.word, lids, solution) is some(puzzle) {
      return Found { puzzle, tries }
    }
  }

  none
}

// Turns the answer's lids out of place, and shuffles them in with the recipe's spares. Returns all
// the lids, and the setting that solves them.
fn deal(recipe: Recipe, answer: [Lid], edit rng: Rng) -> (List<Lid>, Setting) {
  var pieces = List<Piece>()
  for lid in answer {
    // The first lid starts out turned away, so that stacking alone seldom solves the puzzle. It
    // still can if there's another right answer, as there is when the word repeats one vowel.
    turn = rng.between(if pieces.is_empty() { 1 } else { 0 }, recipe.word.size - 1)
    pieces.push(Piece { lid: wound_back(lid, turn), place: turn })
  }

  for _ in 0..recipe.spares {
    spare = cut_spare(recipe, edit rng)
    pieces.push(Piece { lid: wound_back(spare, rng.below(recipe.word.size)), place: none })
  }

  rng.shuffle(edit pieces)
  (pieces.map(piece => piece.lid), pieces.map(piece => piece.place))
}

// Cuts lids that together say the word, with none of them turned.
fn cut_set(word: Word, count: NeededCount, edit rng: Rng) -> List<Lid> {
  deepest: Losses = [deepest_notch; band_count]
  limits = List.filled(count, deepest)
  shares = word.map(vowel => {
    var sectors = share_out(vowel.losses, limits, 0, edit rng)
    rng.shuffle(edit sectors)
    sectors
  })

  gather_into_lids(shares, count)
}

// The same, but each lid also fits at its decoy. A dead end is left to chance.
fn cut_tangled_set(word: Word, decoys: Decoys, edit rng: Rng) -> List<Lid> {
  shares = List.filled_by(word.size, blurp => {
    limits = decoys.map(decoy => word[(blurp + decoy) % word.size].losses)
    share_out(word[blurp].losses, limits, rng.below(decoys.size), edit rng)
  })

  gather_into_lids(shares, decoys.size)
}

// `shares` has a list of sectors for each blurp, and each lid takes its own one from every list.
fn gather_into_lids(shares: [List<Sector>], count: Size) -> List<Lid> {
  List.filled_by(count, i => Lid { sectors: shares.map(sectors => sectors[i]) })
}

// Every way to give this many lids their decoys that leaves room for the word's notches.
fn possible_decoys(word: Word, count: NeededCount) -> List<Decoys> {
  // If a word repeats itself, an answer's lids can all be turned together to give another.
  for clicks in 1..word.size {
    if word[clicks..] + word[..clicks] == word { return [] }
  }

  choices = word.size - 1
  List
    .filled_by(
      choices.pow(count),
      n => List.filled_by(count, i => 1 + n / choices.pow(i) % choices),
    )
    .filter(decoys => has_room(word, decoys))
}

// A notch can be no deeper than the vowel that it's under when its lid is at its decoy.
fn has_room(word: Word, decoys: Decoys) -> Bool {
  for blurp, vowel in word {
    for band, loss in vowel.losses {
      if decoys.sum(decoy => word[(blurp + decoy) % word.size].losses[band]) < loss { return false }
    }
  }

  true
}

// A spare comes from another set for the same word, so that it looks plausible. But it has one more
// notch, in a band that its vowel needs open. Without that, it would only deepen bands that are
// already drowned out, and nobody could hear whether it was on the pot.
fn cut_spare(recipe: Recipe, edit rng: Rng) -> Lid {
  var spare = cut_set(recipe.word, max(recipe.needed, 2), edit rng)[0]
  blurp = rng.below(recipe.word.size)
  open_band = recipe.word[blurp].losses.find(0) else panic("every vowel has an open band")
  spare.sectors[blurp][open_band] = rng.between(3, 4)
  spare
}

// Deals a vowel's losses out to some sectors, in bites of neighboring bands. A few bold notches are
// easier to see and to hear than many scattered ones. Each sector is cut no deeper than its limit,
// and the one at `start` gets the first bite.
fn share_out(losses: Losses, limits: [Losses], start: Int, edit rng: Rng) -> List<Sector> {
  // Otherwise the dealing would never end.
  require every band in 0..band_count { limits.sum(limit => limit[band]) >= losses[band] }

  blank: Sector = [0; band_count]
  var sectors = List.filled(limits.size, blank), left = losses, next = start
  while left.any(loss => loss > 0) {
    first = rng.below(band_count)
    if left[first] == 0 { continue }
    depth = rng.between(2, deepest_notch)
    for band in first..min(first + rng.between(1, widest_bite), band_count) {
      bite = min(min(depth, left[band]), limits[next][band] - sectors[next][band])
      left[band] -= bite
      sectors[next][band] += bite
    }

    next = (next + 1) % limits.size
  }

  sectors
}

// The lid that acts like this one once it's been turned by `turn`.
fn wound_back(lid: Lid, turn: Int) -> Lid {
  Lid { sectors: List.filled_by(lid.sectors.size, i => lid.sector_for(i + turn)) }
}
