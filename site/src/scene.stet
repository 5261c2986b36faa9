// The picture of the pot, with the stack of lids turning above it.
import ./hearing { hear }
import ./lids { Lid }
import ./play
import ./pot { Pot }
import ./scenery { Frog, Scenery }
import ./speech { Speech }
import ./spinning
import ./voice
import ./wheels { Wheel, glaze_of }

const lowest_lid_y = 326
const lid_spacing = 28

// A lid is held by its near edge, which goes left as the lid turns clockwise.
const drag_stride = -70.0

pub view Scene() {
  live stack = play.game.on_pot().reversed()
  live heard = voice.mud_sounding.map(sounding => hear(sounding.losses))
  live spindle_top = lowest_lid_y - lid_spacing * play.game.positions.size - 6

  <div class="scene">
    <h1>"Teach the " <em>"Mud"</em> " to Talk"</h1>
    <svg
      viewBox="0 40 400 550"
      preserveAspectRatio="xMidYMax meet"
      role="img"
      aria-label="A mud pot with {@stack.size.with_noun("lid", "lids")} on it"
    >
      <Scenery/>
      <g class="character" role="presentation" on.click={play.say_attempt()}>
        <Pot heard={@heard} is_happy={play.is_solved}/>
      </g>
      <g class="character" role="presentation" on.click={play.say_target()}>
        <Frog is_speaking={voice.is_saying(:target)}/>
      </g>
      <path class="spindle" d="M 200 392 V {@spindle_top}"/>
      for level, id in @stack key id {
        <StackedLid id={id} y={lowest_lid_y - lid_spacing * level} spindle_top={@spindle_top}/>
      }
      <circle class="knob" cx="200" cy={@spindle_top} r="9"/>
      <Speech y={@spindle_top - 48}/>
    </svg>
  </div>
}

view StackedLid(id: Int, y: Int, spindle_top: Int) {
  live lid = play.game.lid(id)

  // The whole stack moves on by a sector for each blurp, to bring that blurp's sector to the front.
  live blurps_said = voice.laps * @lid.sectors.size + (voice.mud_sounding?.blurp else 0)

  <g
    class="stacked stacked-{glaze_of(id).name}"
    style.color={glaze_of(id).color}
    style.translate="200px {y}px"
    on.pointerdown={spinning.grab(id, event, drag_stride)}
    on.pointermove={spinning.follow(event)}
  >
    <g class="landing">
      <g class="underside" transform="translate(0 7)">
        <Tilted lid={@lid} clicks={@lid.turn - @blurps_said}/>
      </g>
      <Tilted lid={@lid} clicks={@lid.turn - @blurps_said}/>
    </g>
  </g>
  <path class="spindle" d="M 200 {y - 2} V {spindle_top}"/>
}

view Tilted(lid: Lid, clicks: Int) {
  <g transform="scale(1.3 0.48) rotate(180)"><Wheel lid={lid} clicks={clicks}/></g>
}
