// The side of the page where the work is done.
import icons { Icon }
import ./charts { Charts }
import ./heading { Heading }
import ./victory { Victory }
import ./play
import ./rack { Rack }
import ./voice

pub view Bench() {
  <div class="bench">
    if play.has_bad_link {
      <p class="alert warning" role="alert">
        "That link isn't one of the mud's puzzles, so here's a lesson."
      </p>
    }
    <Heading/>
    <Toolbar/>
    if voice.has_no_audio {
      <p class="alert warning" role="alert">
        "This browser can't play sound, so go by the curves."
      </p>
    }
    <Charts/>
    <Rack/>
    <div class="outcome" role="status">
      if play.is_solved { <Victory/> }
    </div>
  </div>
}

view Toolbar() {
  <div class="toolbar">
    <button class="hear-target" on.click={play.say_target()}>
      <Icon name={icons.ear}/>"Hear the target"
    </button>
    <button on.click={play.say_attempt()}><Icon name={icons.play}/>"Hear the mud"</button>
    <div class="aids">
      <label>
        <input
          type="checkbox"
          role="switch"
          checked={not voice.is_muted}
          on.change={voice.toggle_mute()}
        />
        "Sound"
      </label>
    </div>
  </div>
}
