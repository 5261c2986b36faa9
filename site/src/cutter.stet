// Cuts lids for a word. This only proposes them, and `Puzzle.checked` decides whether they're fair.
import random { Rng }
import ./bands { Losses, band_count }
import ./lids { Lid, Sector, deepest_notch }
import ./puzzle { Puzzle }
import ./vowels { Word }

// The hardest words, such as "oo oh" with six lids, get a fair set in about one try in 280.
// The odds against this many failures in a row are over 10^45 to one.
pub const most_tries = 30_000
const widest_bite = 3

pub const most_needed = 4
pub const most_spares = 2

pub type NeededCount = Int where 1 <= it <= most_needed
pub type SpareCount = Int where 0 <= it <= most_spares

// A recipe always gives the same puzzle. Its spare lids are no part of the solution.
pub data Recipe { word: Word, needed: NeededCount, spares: SpareCount, seed: Int }

// A lid, and where it goes in the solution.
data Piece { lid: Lid, place: Int? }

// A fair puzzle, and how many sets of lids were cut to find it.
pub data Found { puzzle: Puzzle, tries: Int }

pub fn cut_puzzle(recipe: Recipe) -> Puzzle? {
  claim if result is some(puzzle) { puzzle.word == recipe.word }

  search(recipe).map(found => found.puzzle)
}

pub fn search(recipe: Recipe) -> Found? {
  var rng = random.new(recipe.seed)
  for tries in 1..=most_tries {
    pieces = cut_pieces(recipe, edit rng)
    lids = pieces.map(piece => piece.lid)
    solution = pieces.map(piece => piece.place)
    if Puzzle.checked(recipe.word, lids, solution) is some(puzzle) {
      return Found { puzzle, tries }
    }
  }

  none
}

fn cut_pieces(recipe: Recipe, edit rng: Rng) -> List<Piece> {
  var pieces = List<Piece>()
  for lid in cut_set(recipe.word, recipe.needed, edit rng) {
    // The first lid starts out turned away, so that stacking alone seldom solves the puzzle. It
    // still can if there's another right answer, as there is when the word repeats one vowel.
    turn = rng.between(if pieces.is_empty() { 1 } else { 0 }, recipe.word.size - 1)
    pieces.push(Piece { lid: wound_back(lid, turn), place: turn })
  }

  for _ in 0..recipe.spares {
    spare = cut_spare(recipe, edit rng)
    pieces.push(Piece { lid: wound_back(spare, rng.below(recipe.word.size)), place: none })
  }

  rng.shuffle(edit pieces)
  pieces
}

// Cuts lids that together say the word, with none of them turned.
fn cut_set(word: Word, count: NeededCount, edit rng: Rng) -> List<Lid> {
  shares = word.map(vowel => share_out(vowel.losses, count, edit rng))
  List.filled_by(count, i => Lid { sectors: shares.map(sectors => sectors[i]) })
}

// A spare comes from another set for the same word, so that it looks plausible. But it has one more
// notch, in a band that its vowel needs open. Without that, it would only deepen bands that are
// already drowned out, and nobody could hear whether it was on the pot.
fn cut_spare(recipe: Recipe, edit rng: Rng) -> Lid {
  var spare = cut_set(recipe.word, max(recipe.needed, 2), edit rng)[0]
  blurp = rng.below(recipe.word.size)
  open_band = recipe.word[blurp].losses.find(0) else panic("every vowel has an open band")
  spare.sectors[blurp][open_band] = rng.between(3, 4)
  spare
}

// Deals a vowel's losses out to some sectors, in bites of neighboring bands. A few bold notches are
// easier to see and to hear than many scattered ones.
fn share_out(losses: Losses, count: NeededCount, edit rng: Rng) -> List<Sector> {
  blank: Sector = [0; band_count]
  var sectors = List.filled(count, blank), left = losses, next = 0
  while left.any(loss => loss > 0) {
    first = rng.below(band_count)
    if left[first] == 0 { continue }
    depth = rng.between(2, deepest_notch)
    for band in first..min(first + rng.between(1, widest_bite), band_count) {
      bite = min(depth, left[band])
      left[band] -= bite
      sectors[next][band] += bite
    }

    next = (next + 1) % count
  }

  rng.shuffle(edit sectors)
  sectors
}

// The lid that acts like this one once it's been turned by `turn`.
fn wound_back(lid: Lid, turn: Int) -> Lid {
  Lid { sectors: List.filled_by(lid.sectors.size, i => lid.sector_for(i + turn)) }
}
