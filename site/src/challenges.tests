test "every puzzle's code reads back" (challenge: Challenge) {
  expect read_code(challenge.code()) == challenge
}

test "a code that's damaged, or asks for too much, is refused" {
  expect read_code(each("", "0", "19", "why", "oo-ah.1.0", "oo-ah.1.0.x", "oo-xx.1.0.1")) is none
  expect read_code(each("oo.1.0.1", "oo-oo-oo-oo-oo-oo.1.0.1")) is none
  expect read_code(each("oo-ah.0.0.1", "oo-ah.5.0.1", "oo-ah.1.3.1")) is none
  expect read_code(each("oo-ah-ee-er.2.t.7", "oo-ah-ee-er.5.t.7", "oo-ah-ee-er.t.0.7")) is none
}

test "a tangle's code has t for its spares" {
  recipe = Recipe { word: [:oo, :ah, :ee, :er], needed: 4, spares: 0, seed: 7, is_tangle: true }
  expect Challenge.custom(recipe).code() == "oo-ah-ee-er.4.t.7"
  expect read_code("oo-ah-ee-er.4.t.7") == :custom(recipe)
  expect read_code("oo-ah-ee-er.4.0.7") == :custom(Recipe { ..recipe, is_tangle: false })
}
