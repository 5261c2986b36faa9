// The vowels that the mud can be asked for.
import ./bands { Losses, Utterance }

// A vowel's losses leave the bands open where a voice has its resonances, and cut the others.
pub table Vowel | as_in: Str | losses: Losses {
  oo            | "boot"     | [0, 3, 2, 5, 6, 6, 6, 6]
  oh            | "go"       | [2, 0, 1, 3, 6, 6, 5, 6]
  ah            | "spa"      | [3, 2, 0, 0, 3, 5, 3, 4]
  aa            | "cat"      | [3, 2, 0, 3, 3, 0, 2, 3]
  eh            | "bed"      | [2, 0, 3, 5, 4, 1, 1, 3]
  ee            | "see"      | [0, 4, 6, 6, 6, 4, 1, 1]
  er            | "her"      | [2, 0, 3, 3, 0, 1, 5, 6]
}

pub const longest_word = 5

pub type Word = List<Vowel> where 2 <= it.size <= longest_word

// The target that a word sets.
pub fn pronounce(word: [Vowel]) -> Utterance {
  claim result.size == word.size and every blurp, vowel in word { result[blurp] == vowel.losses }

  word.map(vowel => vowel.losses)
}

pub fn spell(word: [Vowel], separator: Str) -> Text {
  word.map(vowel => vowel.name).join(separator)
}
