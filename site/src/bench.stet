// The side of the page where the work is done.
import icons { Icon }
import ./address
import ./charts { Charts }
import ./guide { Primer }
import ./heading { Heading }
import ./play
import ./rack { Rack }
import ./victory { Victory }
import ./voice

pub view Bench() {
  <div
    class="bench"
    class.roomy={play.game.positions.size <= 3}
    class.crowded={play.game.positions.size >= 5}
  >
    if address.has_bad_link {
      <p class="alert warning" role="alert">
        "That link isn't one of the mud's puzzles, so here's a lesson."
      </p>
    }
    if address.has_no_tangle {
      <p class="alert warning" role="alert">
        "No tangle was found for that link's vowels, so here's a lesson. To find one, try other vowels in “Your own word”."
      </p>
    }
    <Heading/>
    <Toolbar/>
    if voice.has_no_audio {
      <p class="alert warning" role="alert">
        "This browser can't play sound, so go by the curves."
      </p>
    }
    <Charts/>
    <Rack/>
    <div class="outcome" role="status">
      if play.is_solved { <Victory/> }
    </div>
    if play.challenge == :lesson(:why) { <Primer/> }
  </div>
}

view Toolbar() {
  <div class="toolbar">
    <button class="hear-target" on.click={play.say_target()}>
      <Icon name={icons.ear}/>"Hear the target"
    </button>
    <button on.click={play.say_attempt()}><Icon name={icons.play}/>"Hear the mud"</button>
    <div class="moves">
      <button class="ghost" disabled={not play.can_undo} on.click={play.undo()}>
        <Icon name={icons.undo_2}/>"Undo"
      </button>
      <button class="ghost" on.click={play.start_again()}>
        <Icon name={icons.skip_back}/>"Start again"
      </button>
      <button class="ghost" disabled={play.is_solved} on.click={play.make(:hint)}>
        <Icon name={icons.lightbulb}/>"Hint"
      </button>
    </div>
    <div class="aids">
      <label>
        <input
          type="checkbox"
          role="switch"
          checked={play.shows_curves}
          on.change={play.toggle_curves()}
        />
        "Curves"
      </label>
      <label>
        <input
          type="checkbox"
          role="switch"
          checked={not voice.is_muted}
          on.change={voice.toggle_mute()}
        />
        "Sound"
      </label>
    </div>
  </div>
}
