// A form that has lids cut for a word of the player's own.
import icons { Icon }
import random
import router
import ./challenges { Challenge }
import ./cutter { NeededCount, Recipe, SpareCount, most_needed, most_spares }
import ./voice
import ./vowels { Vowel, Word, longest_word, spell }

pub view WordMaker(on.choose) {
  var draft: List<Vowel> = []
  var needed: NeededCount = 3
  var spares: SpareCount = 1

  fn add(vowel: Vowel) {
    @draft.push(vowel)
    voice.try_out(vowel.losses)
  }

  fn cut() {
    word = Word.of(@draft) else return
    open_word(word, @needed, @spares)
    on.choose()
  }

  <form on.submit={cut()}>
    <p>"Pick two to five vowels, and the potter will cut a fair set of lids for them."</p>
    <div class="keys">
      for vowel in Vowel.all {
        <button
          type="button"
          aria-label="Add {vowel.name}"
          disabled={@draft.size >= longest_word}
          on.click={add(vowel)}
        >
          <b>{vowel.name}</b> <small>{vowel.as_in}</small>
        </button>
      }
    </div>
    <div class="draft">
      <output>
        if @draft.is_empty() {
          <span class="muted">"No vowels yet"</span>
        } else {
          {spell(@draft, ", ")}
        }
      </output>
      <button
        type="button"
        class="icon ghost"
        aria-label="Remove the last vowel"
        disabled={@draft.is_empty()}
        on.click={_ = @draft.pop()}
      >
        <Icon name={icons.delete}/>
      </button>
    </div>
    <div class="sizes">
      <label>
        "Lids to stack: {@needed}"
        <input
          type="range"
          aria-label="Lids to stack"
          min="1"
          max={most_needed}
          value={edit @needed}
        />
      </label>
      <label>
        "Spare lids: {@spares}"
        <input type="range" aria-label="Spare lids" min="0" max={most_spares} value={edit @spares}/>
      </label>
    </div>
    <footer>
      <button class="primary" disabled={Word.of(@draft) is none}>"Cut the lids"</button>
    </footer>
  </form>
}

fn open_word(word: Word, needed: NeededCount, spares: SpareCount) {
  router.push(Challenge.custom(Recipe { word, needed, spares, seed: Random.below(100_000) }).link())
}

// Opens a puzzle of the same size as this one, for vowels that are picked at random.
pub fn open_another(like: Recipe) {
  var rng = random.new(Random.below(1_000_000))
  open_word(rng.sample(Vowel.all, like.word.size), like.needed, like.spares)
}
