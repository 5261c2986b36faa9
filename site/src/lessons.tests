import ./cutter { cut_puzzle }
import ./cutting { notches_cut, puzzle_for }
import ./lids { Lid }
import ./wheels { glaze_of }

fn stack_fits(stack: [Lid], word: Word) -> Bool {
  for blurp, vowel in word {
    for band in 0..8 {
      if stack.sum(lid => lid.notch(blurp, band)) > vowel.losses[band] { return false }
    }
  }

  true
}

// In how many of its turns a lid cuts no band too deep.
fn fits(lid: Lid, word: Word) -> Int {
  List.filled_by(word.size, turn => Lid { ..lid, turn }).count(turned => stack_fits([turned], word))
}

fn fits_of(lesson: Lesson) -> List<Int> {
  cut = puzzle_for(lesson.recipe())
  cut.lids.map(lid => fits(lid, lesson.word)).sorted()
}

test "every lesson has a fair puzzle" {
  for lesson in Lesson.all { expect cut_puzzle(lesson.recipe()) is not none }
}

test "as its tip says, the first spare spoils a vowel whichever way it's turned" {
  expect fits_of(:wow).count(ways => ways == 0) == 1
}

// Players know these lids, so a change to the cutter or the ear mustn't replace them unnoticed.
test "the lessons keep their lids, notch for notch" {
  expect notches_cut(Lesson.why.recipe()) == ["32003534 04666411 03256666"]
  expect notches_cut(Lesson.whee.recipe()) == ["00004443 00612410", "04054001 03252223"]
  expect notches_cut(Lesson.yeah.recipe())
    == ["00030023 00106001 20044013", "32003000 04560410 00310100"]
  expect notches_cut(Lesson.wow.recipe())
    == ["03243043 00254660 00000534", "00013623 03002006 32003000", "03220666 30003200 33014066"]
  expect notches_cut(Lesson.hour.recipe())
    == ["00000003 00044024 00000103", "03212200 20330000 00003531", "00000442 00000053 32000000"]
  expect notches_cut(Lesson.yay.recipe()) == [
    "00004013 02520001 00015000",
    "00022200 04621000 20050000",
    "02124210 00030411 00300100",
    "30000411 01000001 20310000",
  ]
  expect notches_cut(Lesson.wire.recipe()) == [
    "00020001 20000033 00202663 00000234",
    "00000500 03630000 00300001 30002004",
    "00202010 00030002 00032003 32000000",
    "04444400 00300121 03022000 00003300",
  ]
  expect notches_cut(Lesson.yo_yo.recipe()) == [
    "20100030 04530011 00001600 04550100",
    "00030004 00003400 20100050 00110001",
    "04036622 00041010 20000055 00203200",
    "04000001 20100031 33600001 00104005",
    "00006622 00133000 00035006 00006310",
  ]
  expect notches_cut(Lesson.away.recipe()) == [
    "30001000 00040060 00020010 00220000",
    "00002000 00002304 00300003 03330000",
    "20020000 01116410 02000000 03200002",
    "00000001 00000534 00014300 00014100",
  ]
  expect notches_cut(Lesson.oh_yeah.recipe()) == [
    "02003300 20200100 00003000 00000500",
    "00000003 00001410 02003310 03030100",
    "20002130 00010011 00010010 00030000",
    "00042001 02000000 00000022 02353000",
    "00102002 30000023 00134004 00300100",
  ]
  expect notches_cut(Lesson.iowa.recipe()) == [
    "04000000 00000604 00000120 00000100 02000000",
    "00220500 32000000 30000004 00003000 20100000",
    "00001434 00000530 00663310 00012002 03034044",
    "00000101 00024050 00002002 00002000 00003000",
    "32000000 00004000 00000004 00000220 30300101",
  ]
  expect notches_cut(Lesson.i_owe_you.recipe()) == [
    "00014000 00106600 00000101 00000360 02000000",
    "00150410 00000052 02000010 00003304 00000112",
    "00036000 00003530 34600101 20100000 00200001",
    "03230002 00000422 04300001 00030000 00666300",
    "03000201 00002223 32000000 30020100 20000233",
    "20000004 02000000 00023000 30003000 00202000",
  ]
}

test "lessons 13 to 18 are the tangles, and keep their phrases and numbers of lids" {
  expect Lesson.all
      .filter(lesson => lesson.is_tangle)
      .map(lesson => "{lesson.number()} {lesson.phrase} {lesson.needed}")
    == [
      "13 Hooray! 3", "14 Oh wow! 3", "15 Highway 3", "16 Higher 4", "17 Area 4",
      "18 Who are you? 4",
    ]
}

// Their tips are true of just these lids.
test "the tangles keep their lids, notch for notch" {
  expect notches_cut(Lesson.hooray.recipe()) == [
    "20330011 00354100 03256401 00000154",
    "20000002 00024101 01100311 00000151",
    "03212000 00000114 00330000 00000001",
  ]
  expect notches_cut(Lesson.oh_wow.recipe()) == [
    "10003502 01005653 20003003 01100004",
    "20000022 00251013 00000023 02033662",
    "00133630 00123000 02000010 02000000",
  ]
  expect notches_cut(Lesson.highway.recipe()) == [
    "00230001 01253011 20003112 02234000 02003432",
    "02000521 00351000 02222100 20000102 00336000",
    "00000001 00210311 10000000 04100410 00003134",
  ]
  expect notches_cut(Lesson.higher.recipe()) == [
    "02003300 00130110 10000120",
    "00200011 20000004 02003000",
    "20000001 00000410 00330011",
    "02003000 00330100 00000034",
  ]
  expect notches_cut(Lesson.area.recipe()) == [
    "20000010 00021100 00000134 00352000",
    "10000111 00330000 00000010 02003410",
    "00330010 02001001 00000013 20000002",
    "20000002 00310000 02003400 00003011",
  ]
  expect notches_cut(Lesson.who_are_you.recipe()) == [
    "02000022 20000100 00030000 00122000 00000505",
    "00000046 01000100 00000140 01242200 02000010",
    "00300100 03000001 00014011 00003304 20000000",
    "00000433 10000120 00300110 03244211 00256020",
  ]
}

// The lids in each way that two or more can fit together without all being turned as in the answer.
fn dead_ends(lesson: Lesson) -> List<Text> {
  cut = puzzle_for(lesson.recipe())
  (ids, base) = (List.filled_by(cut.lids.size, id => id), cut.word.size + 1)
  var found = List<Text>()
  for number in 0..base.pow(ids.size) {
    turns = ids.map(id => number / base.pow(id) % base - 1)
    used = ids.filter(id => turns[id] >= 0)
    if used.size < 2 or used.all(id => cut.solution[id] == turns[id]) { continue }
    if stack_fits(used.map(id => Lid { ..copy cut.lids[id], turn: turns[id] }), cut.word) {
      found.push(used.map(id => glaze_of(id).title).join(" "))
    }
  }

  found.sorted()
}

test "the tangles' tips are true" {
  expect fits_of(:hooray) == [2, 2, 2]
  expect dead_ends(:oh_wow) == ["Copper Straw"]
  expect dead_ends(:highway) == ["Cobalt Straw"]
  expect dead_ends(:higher) == ["Cobalt Plum", "Copper Cobalt", "Copper Cobalt"]
  expect dead_ends(:area) == ["Copper Plum"]
  expect dead_ends(:who_are_you) == ["Cobalt Straw"]

  highway = puzzle_for(Lesson.highway.recipe())
  expect highway.lids.map(lid => lid.sectors.sum(sector => sector.sum())) == [53, 45, 31]
}
