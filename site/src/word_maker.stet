// A form that has lids cut for a word of the player's own.
import icons { Icon }
import random
import router
import ./challenges { Challenge }
import ./cutter {
  NeededCount, Recipe, SpareCount, another_like, cut_puzzle, most_needed, most_spares, seed_count,
}
import ./tangles { fewest_tangled }
import ./voice
import ./vowels { Vowel, Word, longest_word, spell }

pub view WordMaker(on.choose) {
  var draft: List<Vowel> = []
  var needed: NeededCount = 3
  var spares: SpareCount = 1
  var is_tangle = false
  live fewest_needed = if @is_tangle { fewest_tangled } else { 1 }
  live spares_allowed: SpareCount = if @is_tangle { 0 } else { @spares }

  // The vowels and the number of lids for which no tangle was found.
  var refused: (List<Vowel>, Int)? = none

  fn add(vowel: Vowel) {
    @draft.push(vowel)
    voice.try_out(vowel.losses)
  }

  fn switch_tangle() {
    @is_tangle = not @is_tangle
    @needed = max(@needed, @fewest_needed)
  }

  fn cut() {
    word = Word.of(@draft) else return
    recipe = Recipe {
      word,
      needed: @needed,
      spares: @spares_allowed,
      seed: Random.below(seed_count),
      is_tangle: @is_tangle,
    }

    if @is_tangle and cut_puzzle(recipe) is none {
      @refused = (@draft, @needed)
      return
    }

    open(recipe)
    on.choose()
  }

  <form on.submit={cut()}>
    <p>"Pick two to five vowels, and the potter will cut a fair set of lids for them."</p>
    <div class="keys">
      for vowel in Vowel.all {
        <button
          type="button"
          aria-label="Add {vowel.name}"
          disabled={@draft.size >= longest_word}
          on.click={add(vowel)}
        >
          <b>{vowel.name}</b> <small>{vowel.as_in}</small>
        </button>
      }
    </div>
    <div class="draft">
      <output>
        if @draft.is_empty() {
          <span class="muted">"No vowels yet"</span>
        } else {
          {spell(@draft, ", ")}
        }
      </output>
      <button
        type="button"
        class="icon ghost"
        aria-label="Remove the last vowel"
        disabled={@draft.is_empty()}
        on.click={_ = @draft.pop()}
      >
        <Icon name={icons.delete}/>
      </button>
    </div>
    <label>
      <input type="checkbox" role="switch" checked={@is_tangle} on.change={switch_tangle()}/>
      "Tangle"
    </label>
    <div class="sizes">
      <label>
        "Lids to stack: {@needed}"
        <input
          type="range"
          aria-label="Lids to stack"
          min={@fewest_needed}
          max={most_needed}
          value={edit @needed}
        />
      </label>
      <label>
        "Spare lids: {@spares_allowed}"
        <input
          type="range"
          aria-label="Spare lids"
          min="0"
          max={most_spares}
          disabled={@is_tangle}
          value={@spares_allowed}
          on.input={@spares = value}
        />
      </label>
    </div>
    if @is_tangle and @refused == (@draft, @needed) {
      <p class="alert warning" role="alert">
        "No tangle was found for these vowels. Try other vowels or another order, or switch Tangle off. Five vowels with four lids work most often."
      </p>
    }
    <footer>
      <button class="primary" disabled={Word.of(@draft) is none}>"Cut the lids"</button>
    </footer>
  </form>
}

fn open(recipe: Recipe) { router.push(Challenge.custom(recipe).link()) }

// Opens a puzzle of the same size and kind as this one, for vowels that are picked at random.
pub fn open_another(like: Recipe) {
  var rng = random.new(Random.below(1_000_000))
  open(another_like(like, edit rng))
}
