// A chart for each blurp, with what the mud says drawn over what it should say.
import ./bands { Losses, band_count }
import ./hearing { hear, steps_between }
import ./outlines {
  area_under, arrowhead, band_x, chart_height, chart_width, curve, deepest_charted, loss_y,
}
import ./play
import ./voice
import ./vowels { Vowel }

pub view Charts() {
  <section
    class="charts ledger"
    class.hearing-target={voice.is_saying(:target)}
    aria-label="Blurps"
  >
    if play.shows_curves {
      <Legend/>
    } else {
      <p class="legend muted">
        "You're playing by ear. Press a blurp's card to compare it with the frog's."
      </p>
    }
    <div class="blurps">
      for i, vowel in play.word key i {
        <Blurp blurp={i} vowel={vowel} losses={play.attempt[i]}/>
      }
    </div>
  </section>
}

view Legend() {
  <ul class="legend">
    <li><i class="key-target"></i>"The target"</li>
    <li><i class="key-attempt"></i>"Your mud"</li>
    <li><i class="key-short"></i>"Steps still to cut"</li>
    <li><i class="key-over"></i>"Cut too deep"</li>
    <li><i class="key-off-chart"></i>"Off the chart"</li>
    <li class="muted">"Low pitches are on the left."</li>
  </ul>
}

view Blurp(blurp: Int, vowel: Vowel, losses: Losses) {
  live is_sounding = voice.sounding?.blurp == blurp
  live steps_off = steps_between(losses, vowel.losses)

  <figure class="blurp" class.matched={@steps_off == 0} class.sounding={@is_sounding}>
    <figcaption><b>{vowel.name}</b> <small>"as in {vowel.as_in}"</small></figcaption>
    if play.shows_curves {
      <Curves vowel={vowel} losses={losses}/> <ToCut blurp={blurp}/>
    }
    <p class="verdict">
      <q>{hear(losses).caption()}</q>
      if @steps_off == 0 {
        <small>"just right"</small>
      } else if play.shows_curves {
        <small>"{@steps_off.with_noun("step", "steps")} off"</small>
      } else {
        <small>"not yet"</small>
      }
    </p>
    if @is_sounding and voice.sounding?.is_alone == true {
      <p class="whose">
        if voice.is_saying(:target) { "The frog" } else { "Your mud" }
      </p>
    }

    // This lies over the card, since a button round it would hide the chart from screen readers.
    <button
      class="plain compare"
      aria-label="Compare blurp {blurp + 1}, {vowel.name}"
      on.click={play.compare(blurp)}
    ></button>
  </figure>
}

view Curves(vowel: Vowel, losses: Losses) {
  <svg
    viewBox="0 0 {chart_width} {chart_height}"
    preserveAspectRatio="none"
    role="img"
    aria-label="From low to high, the target cuts {in_words(vowel.losses)}. The lids cut {in_words(losses)}."
  >
    for step in 0..=deepest_charted { <path class="rule" d="M 0 {loss_y(step)} H {chart_width}"/> }
    <path class="target-area" d={area_under(vowel.losses)}/>
    <path class="target" d={curve(vowel.losses)}/>
    <path class="attempt" d={curve(losses)}/>
    for band, loss in losses key band {
      wanted = vowel.losses[band]
      <g class.short={loss < wanted} class.over={loss > wanted}>
        <path class="gap" d="M {band_x(band)} {loss_y(wanted)} V {loss_y(loss)}"/>
        if loss > deepest_charted {
          <path class="off-chart" d={arrowhead(band)}/>
        } else {
          <path class="dot" d="M {band_x(band)} {loss_y(loss)} h 0.01"/>
        }
      </g>
    }
  </svg>
}

// The style sheet knows how wide a column is, so it's told what room the numbers need, and puts
// them on as few lines as it can.
view ToCut(blurp: Int) {
  live steps = steps_to_cut(blurp)
  live edge = if blurp + 1 < play.word.size {
    @steps[band_count - 1..] + steps_to_cut(blurp + 1)[..1]
  } else {
    []
  }

  <div
    class="digits to-cut"
    aria-hidden="true"
    style.--next-door="{room_needed(@steps, 1)}ch"
    style.--next-but-one="{room_needed(@steps, 2)}ch"
    style.--next-chart="{room_needed(@edge, 1)}ch"
  >
    for band, left in @steps key band {
      <span class.short={left > 0} class.over={left < 0}>
        if left == 0 { "·" } else { "{left}" }
      </span>
    }
  </div>
}

fn steps_to_cut(blurp: Int) -> List<Int> {
  List.filled_by(band_count, band => play.word[blurp].losses[band] - play.attempt[blurp][band])
}

// How far apart the middles of any two numbers that are `apart` columns apart must be for them not
// to touch, in digits' widths.
fn room_needed(steps: [Int], apart: Int) -> F64 {
  var room = 0.0
  for band in apart..steps.size {
    room = max(room, (width_of(steps[band - apart]) + width_of(steps[band])) / 2.0)
  }

  room
}

// A dot is about half as wide as a digit, and a minus sign a little more.
table width_of(steps: Int) -> F64 {
  0       => 0.5
  1..=9   => 1.0
  -9..=-1 => 1.6
  else    => 2.6
}

fn in_words(losses: Losses) -> Text { losses.map(loss => "{loss}").join(", ") }
