import ./cutter { Recipe }
import ./cutting { puzzle_for }
import ./lessons { Lesson }
import ./lids { Sector }
import ./puzzle { is_plainly_wrong, says }

const hooray: Word = [:oo, :er, :eh, :ee]
const unturned: Setting = [0, 0, 0]

fn read_sector(digits: Str) -> Sector {
  var sector: Sector = [0; 8]
  for band in 0..8 { sector[band] = Int(digits[band] - '0') }
  sector
}

fn read_lids(rows: [Str]) -> List<Lid> {
  rows.map(row => Lid { sectors: row.split(' ').list().map(digits => read_sector(digits)) })
}

fn fitting_turns(lid: Lid, word: Word) -> List<Int> {
  List.filled_by(word.size, turn => turn).filter(turn => check_fits_alone(lid, turn, word))
}

test "lids that each fit twice, with one answer and a dead end, are a tangle" {
  lids = read_lids([
    "00000116 00000001 00054000 02254000",
    "00000150 20300000 00300110 02202311",
    "03256400 00030155 20000003 00210100",
  ])

  expect checked_tangle(hooray, lids, unturned) is not none
  expect lids.map(lid => fitting_turns(lid, hooray)) == [[0, 1], [0, 1], [0, 3]]
  expect check_is_dead_end(hooray, lids, unturned, 0, 1)
  expect not check_is_dead_end(hooray, lids, unturned, each(0, 1), 2)
  (first_turn, second_turn) = (each(0..4), each(0..4))
  expect check_fit_together(lids[0], first_turn, lids[1], second_turn, hooray)
    == (first_turn <= 1 and second_turn == 0)
}

test "lids with no dead end are no tangle" {
  lids = read_lids([
    "00000135 00000013 00300001 03240000",
    "00000130 20230100 00054100 01202311",
    "03256401 00100043 20000012 00224100",
  ])

  cut = Puzzle.checked(hooray, lids, unturned) else panic("the lids are unfair")
  expect cut.has_one_answer() and lids.all(lid => check_fits_twice(lid, hooray))
  expect not has_dead_end(hooray, lids, unturned)
  expect checked_tangle(hooray, lids, unturned) is none
}

test "tangled lids are refused if leaving one off can't be told from the target" {
  lids = read_lids([
    "00000130 00130010 00054100 03240100",
    "00000136 20200012 00000000 01103311",
    "03256400 00000134 20300013 00323000",
  ])

  expect says(lids, hooray) and not is_plainly_wrong([lids[0], lids[2]], hooray)
  expect lids.all(lid => check_fits_twice(lid, hooray)) and has_dead_end(hooray, lids, unturned)
  expect checked_tangle(hooray, lids, unturned) is none
}

test "lesson 9's lids are no tangle, since each fits at just one turn" {
  cut = puzzle_for(Lesson.away.recipe())
  expect cut.lids.all(lid => fitting_turns(lid, cut.word).size == 1)
  expect checked_tangle(cut.word, cut.lids, cut.solution) is none
}

test "a word that repeats itself has two answers, so its lids are no tangle" {
  cut = puzzle_for(Recipe { word: [:ee, :oh, :ee, :oh], needed: 3, spares: 0, seed: 1 })
  expect cut.lids.all(lid => check_fits_twice(lid, cut.word))
  expect has_dead_end(cut.word, cut.lids, cut.solution)
  expect checked_tangle(cut.word, cut.lids, cut.solution) is none
}
