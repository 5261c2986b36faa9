test "every vowel can be told from every other" {
  for first in Vowel.all {
    for second in Vowel.all {
      expect can_tell_apart(first.losses, second.losses) == (first != second)
    }
  }
}

test "a shift of three steps between two bands is the least that counts" {
  even: Losses = [1, 1, 1, 1, 1, 1, 1, 1]
  expect not can_tell_apart(even, [1, 1, 3, 1, 1, 1, 1, 1])
  expect can_tell_apart(even, [1, 1, 4, 1, 1, 1, 1, 1])
  expect can_tell_apart(even, [1, 1, 3, 1, 1, 1, 1, 0])
}

test "a change in a band that's already drowned out doesn't count" {
  expect not can_tell_apart([0, 0, 2, 4, 0, 0, 0, 0], [0, 0, 12, 12, 0, 0, 0, 0])
}

test "three steps don't count if the pot's own slope leaves less than 12 dB of them" {
  expect not can_tell_apart([3, 2, 0, 0, 3, 6, 5, 2], Vowel.ah.losses)  // 1.6 dB
  expect not can_tell_apart([0, 4, 2, 2, 6, 6, 6, 6], Vowel.oo.losses)  // 11.9 dB
}

test "12 dB is just enough, but only along with three steps" {
  expect can_tell_apart([3, 2, 0, 2, 3, 5, 3, 3], Vowel.ah.losses)
  expect not can_tell_apart([3, 2, 0, 2, 3, 5, 3, 4], Vowel.ah.losses)
}

test "a blurp is captioned as a vowel, as something like one, or as mud" {
  expect hear([0, 4, 6, 6, 6, 4, 1, 1]).caption() == "ee"
  expect hear([0, 4, 5, 9, 6, 4, 1, 2]).caption() == "ee-ish"
  expect hear([0; 8]).caption() == "blurp"
}

test "a blurp that's like two vowels is captioned as the one that's fewer steps away" {
  between: List<Losses> = [[0, 3, 2, 5, 6, 4, 1, 1], [0, 3, 3, 5, 6, 4, 2, 4]]
  expect not can_tell_apart(between[each(0, 1)], each(Vowel.oo, Vowel.ee).losses)
  expect between.map(losses => hear(losses).caption()) == ["ee-ish", "oo-ish"]
}

test "steps too many and steps too few don't cancel" {
  expect steps_between([2, 0, 0, 0, 0, 0, 0, 1], [0, 3, 0, 0, 0, 0, 0, 1]) == 5
}
