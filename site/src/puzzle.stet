// A puzzle is a word and some lids to say it with. Only a fair one can exist.
import ./bands { Band, Utterance, band_count }
import ./hearing { can_tell_apart, differ_by_12_db }
import ./lids { Lid, losses_through }
import ./vowels { Vowel, Word, pronounce }

// For each lid, how many sectors it's turned by, or none if it's left off the pot.
pub type Setting = List<Int?>

pub type Puzzle {
  pub readonly word: Word,
  pub readonly lids: List<Lid>,
  pub readonly solution: Setting,
  answers: List<Setting>,
}
  claim is_fair(@word, @lids, @solution)
  claim every setting: Setting { @answers.has(setting) == is_answer(@lids, setting, @word) }

// Each lid has a sector for each blurp, the solution says the word, and every setting that doesn't
// say it can be told from it. The player is told how many lids to use, so every answer has to
// agree.
pub spec fn is_fair(word: Word, lids: List<Lid>, solution: Setting) -> Bool {
  (every lid in lids { lid.sectors.size == word.size })
    and is_setting(solution, lids.size, word.size)
    and says(stack_for(lids, solution), word)
    and (every setting: Setting {
      if is_setting(setting, lids.size, word.size) { is_clear_cut(lids, setting, word) }
    })
    and every setting: Setting {
      if is_answer(lids, setting, word) { lids_used(setting) == lids_used(solution) }
    }
}

pub fn Puzzle.checked(word: Word, lids: List<Lid>, solution: Setting) -> Puzzle? {
  claim (result is not none) == is_fair(word, lids, solution)
  claim if result is some(puzzle) {
    puzzle.word == word and puzzle.lids == lids and puzzle.solution == solution
  }

  if lids.any(lid => lid.sectors.size != word.size) { return none }
  if not is_setting(solution, lids.size, word.size) { return none }
  if not says(stack_for(lids, solution), word) { return none }
  if find_miss_beside(lids, solution, word) is not none { return none }
  var answers = List<Setting>()
  if find_near_miss(lids, [], word, edit answers) is not none { return none }
  if answers.any(answer => lids_used(answer) != lids_used(solution)) { return none }
  Puzzle { word, lids, solution, answers }
}

pub fn Puzzle.has_one_answer(self) -> Bool {
  claim result
    == every setting: Setting { is_answer(@lids, setting, @word) == (setting == @solution) }

  @answers.all(answer => answer == @solution)
}

// The right answer that has the most lids as they are in this setting.
pub fn Puzzle.nearest_answer(self, setting: Setting) -> Setting {
  require setting.size == @lids.size
  claim is_answer(@lids, result, @word)
  claim every other: Setting {
    if is_answer(@lids, other, @word) {
      lids_between(setting, result) <= lids_between(setting, other)
    }
  }

  @answers.min_by(answer => lids_between(setting, answer)) else panic("the solution is an answer")
}

// What fairness comes to for a player, in the notches' own numbers: a setting that's wrong anywhere
// has a blurp whose balance is off by three steps, and by 12 dB in the sound that's played.
pub proof fn no_wrong_setting_is_close(puzzle: Puzzle, setting: Setting, blurp: Int, band: Band) {
  require setting.size == puzzle.lids.size and 0 <= blurp < puzzle.word.size
  require every place in setting {
    if place is some(turn) { 0 <= turn < puzzle.word.size }
  }

  require excess(puzzle, setting, blurp, band) != 0
  claim any heard, vowel in puzzle.word {
    differ_by_12_db(total_bites(puzzle.lids, setting, heard), vowel.losses)
      and any high in 0..band_count {
        any low in 0..band_count {
          excess(puzzle, setting, heard, high) - excess(puzzle, setting, heard, low) >= 3
        }
      }
  }

  spec stack = stack_for(puzzle.lids, setting)
  prove is_clear_cut(puzzle.lids, setting, puzzle.word)
  prove every heard, vowel in puzzle.word {
    every b in 0..band_count {
      losses_through(stack, heard)[b] - vowel.losses[b] == excess(puzzle, setting, heard, b)
    }
  }

  prove every heard in 0..puzzle.word.size {
    total_bites(puzzle.lids, setting, heard) == losses_through(stack, heard)[..]
  }
}

pub proof fn the_solution_is_exact(puzzle: Puzzle, blurp: Int, band: Band) {
  require 0 <= blurp < puzzle.word.size
  claim excess(puzzle, puzzle.solution, blurp, band) == 0
}

// How many steps too deep a setting cuts one band of a blurp.
pub spec fn excess(puzzle: Puzzle, setting: Setting, blurp: Int, band: Band) -> Int {
  require setting.size == puzzle.lids.size and 0 <= blurp < puzzle.word.size

  total_bite(puzzle.lids, setting, blurp, band) - puzzle.word[blurp].losses[band]
}

// A word that repeats itself has several right answers, and any word may have them by chance.
pub spec fn is_answer(lids: [Lid], setting: Setting, word: [Vowel]) -> Bool {
  is_setting(setting, lids.size, word.size) and says(stack_for(lids, setting), word)
}

fn lids_used(setting: Setting) -> Int { setting.count(place => place is not none) }

// How many lids would have to be moved or turned to get from one setting to the other.
pub fn lids_between(first: Setting, second: Setting) -> Int {
  require first.size == second.size
  claim result == range_list(0, first.size).count(id => first[id] != second[id])

  List.filled_by(first.size, id => id).count(id => first[id] != second[id])
}

pub fn is_setting(setting: Setting, lid_count: Int, sector_count: Int) -> Bool {
  claim if sector_count > 0 {
    result
      == (setting.size == lid_count and every place in setting {
        if place is some(turn) { 0 <= turn < sector_count }
      })
  }

  setting.size == lid_count and setting.all(place => 0 <= (place else 0) < sector_count)
}

// What a lid takes from one band of a blurp, if it's given this place.
pub spec fn bite(lid: Lid, place: Int?, blurp: Int, band: Band) -> Int {
  turn = place else return 0
  lid.sectors[(blurp - turn).floor_mod(lid.sectors.size)][band]
}

// What a setting takes from one band of a blurp. It's read straight off the notches, with none of
// the code that it judges.
pub spec fn total_bite(lids: [Lid], setting: Setting, blurp: Int, band: Band) -> Int {
  require setting.size == lids.size

  range_list(0, lids.size).sum(id => bite(lids[id], setting[id], blurp, band))
}

spec fn total_bites(lids: [Lid], setting: Setting, blurp: Int) -> [Int] {
  require setting.size == lids.size

  range_list(0, band_count).map(band => total_bite(lids, setting, blurp, band))
}

// The lids that a setting puts on the pot, each turned as it says.
pub fn stack_for(lids: [Lid], setting: Setting) -> List<Lid> {
  require setting.size == lids.size
  claim every blurp: Int {
    every band in 0..band_count {
      result.sum(lid => lid.notch(blurp, band)) == total_bite(lids, setting, blurp, band)
    }
  }

  List.filled_by(lids.size, i => i).filter_map(i => setting[i].map(turn => Lid { ..lids[i], turn }))
}

pub fn utter(stack: [Lid], blurp_count: Size) -> Utterance {
  claim result.size == blurp_count
  claim every blurp, losses in result {
    every band in 0..band_count { losses[band] == stack.sum(lid => lid.notch(blurp, band)) }
  }

  List.filled_by(blurp_count, blurp => losses_through(stack, blurp))
}

pub fn says(stack: [Lid], word: [Vowel]) -> Bool {
  claim result == every blurp, vowel in word { losses_through(stack, blurp) == vowel.losses }

  utter(stack, word.size) == pronounce(word)
}

pub fn is_plainly_wrong(stack: [Lid], word: [Vowel]) -> Bool {
  claim result == any blurp in 0..word.size {
    can_tell_apart(losses_through(stack, blurp), word[blurp].losses)
  }

  for blurp, vowel in word {
    if can_tell_apart(losses_through(stack, blurp), vowel.losses) { return true }
  }

  false
}

fn is_clear_cut(lids: [Lid], setting: Setting, word: [Vowel]) -> Bool {
  stack = stack_for(lids, setting)
  is_plainly_wrong(stack, word) or says(stack, word)
}

spec fn begins_with(setting: Setting, start: Setting) -> Bool {
  setting.size >= start.size and every i in 0..start.size { setting[i] == start[i] }
}

// Most unfair sets have a near miss with just one lid out of place. Looking there first saves a
// search of every setting for each of the hundreds of sets that a hard word can take.
fn find_miss_beside(lids: [Lid], solution: Setting, word: Word) -> Setting? {
  proved require is_setting(solution, lids.size, word.size)
  claim if result is some(miss) {
    is_setting(miss, lids.size, word.size) and not is_clear_cut(lids, miss, word)
  }

  for id in 0..lids.size {
    for turn in -1..word.size {
      var setting = copy solution
      setting[id] = if turn < 0 { none } else { some(turn) }
      if not is_clear_cut(lids, setting, word) { return setting }
    }
  }

  none
}

// Tries every setting that begins with `start`, and returns one that's wrong but sounds right.
// The right ones that it meets are added to `answers`.
fn find_near_miss(
  lids: [Lid],
  start: Setting,
  word: [Vowel],
  edit answers: List<Setting>,
) -> Setting? {
  require start.size <= lids.size and word.size > 0
  proved require is_setting(start, start.size, word.size)
  claim if result is some(miss) {
    is_setting(miss, lids.size, word.size) and not is_clear_cut(lids, miss, word)
  }

  claim if result is none {
    every setting: Setting {
      if is_setting(setting, lids.size, word.size) and begins_with(setting, start) {
        is_clear_cut(lids, setting, word)
      }
    }
  }

  claim if result is none {
    every setting: Setting {
      answers.has(setting)
        == ((old answers).has(setting)
          or (is_answer(lids, setting, word) and begins_with(setting, start)))
    }
  }

  if start.size == lids.size {
    stack = stack_for(lids, start)
    if is_plainly_wrong(stack, word) { return none }
    if not says(stack, word) { return start }
    answers.push(start)
    return none
  }

  if find_near_miss(lids, copy start + [none], word, edit answers) is some(miss) { return miss }
  for turn in 0..word.size {
    invariant every setting: Setting {
      if is_setting(setting, lids.size, word.size) and begins_with(setting, start) {
        (setting[start.size] else -1) >= turn or is_clear_cut(lids, setting, word)
      }
    }

    invariant every setting: Setting {
      answers.has(setting)
        == ((old answers).has(setting)
          or (is_answer(lids, setting, word)
            and begins_with(setting, start)
            and (setting[start.size] else -1) < turn))
    }

    if find_near_miss(lids, copy start + [some(turn)], word, edit answers) is some(miss) {
      return miss
    }
  }

  none
}
