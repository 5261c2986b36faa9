test "every puzzle's code reads back" (challenge: Challenge) {
  expect read_code(challenge.code()) == challenge
}

test "a code that's damaged, or asks for too much, is refused" {
  expect read_code(each("", "0", "13", "why", "oo-ah.1.0", "oo-ah.1.0.x", "oo-xx.1.0.1")) is none
  expect read_code(each("oo.1.0.1", "oo-oo-oo-oo-oo-oo.1.0.1")) is none
  expect read_code(each("oo-ah.0.0.1", "oo-ah.5.0.1", "oo-ah.1.3.1")) is none
}
