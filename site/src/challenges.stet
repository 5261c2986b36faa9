// Which puzzle to play, and the code that names it in a link.
import ./cutter { NeededCount, Recipe, SpareCount }
import ./lessons { Lesson }
import ./tangles { fewest_tangled }
import ./vowels { Vowel, Word, spell }

pub type Challenge = lesson(Lesson) | custom(Recipe)

pub fn Challenge.recipe(self) -> Recipe {
  match self {
    :lesson(lesson) => lesson.recipe()
    :custom(recipe) => recipe
  }
}

// What the vowels say when they're run together.
pub fn Challenge.phrase(self) -> Text {
  match self {
    :lesson(lesson) => lesson.phrase
    :custom(recipe) => spell(recipe.word, "-")
  }
}

// A lesson's code is its number, and any other is a recipe, such as "oo-ah-ee.3.1.7". A tangle has
// "t" for its spares.
pub fn Challenge.code(self) -> Text {
  match self {
    :lesson(lesson) => "{lesson.number()}"
    :custom(recipe) => {
      spares = if recipe.is_tangle { "t" } else { "{recipe.spares}" }
      "{spell(recipe.word, "-")}.{recipe.needed}.{spares}.{recipe.seed}"
    }
  }
}

pub fn Challenge.link(self) -> Href { "?puzzle={@code()}" }

pub fn read_code(code: Str) -> Challenge? {
  [word, needed, spares, seed] = code.split('.').list()
    else return :lesson(try Lesson.all.first_where(lesson => "{lesson.number()}" == code))

  is_tangle = spares == "t"
  count = try NeededCount.of(try needed.to_int())
  if is_tangle and count < fewest_tangled { return none }
  :custom(Recipe {
    word: try read_word(word),
    needed: count,
    spares: if is_tangle { 0 } else { try SpareCount.of(try spares.to_int()) },
    seed: try seed.to_int(),
    is_tangle,
  })
}

fn read_word(text: Str) -> Word? {
  var word = List<Vowel>()
  for name in text.split('-') { word.push(try Vowel.from_name(name)) }
  Word.of(word)
}
