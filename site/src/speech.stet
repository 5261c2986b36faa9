// The balloons that show what the frog and the mud are saying.
import ./hearing { hear }
import ./play
import ./voice
import ./wheels { Glaze }

const spark_count = 18

// The mud's balloon is centered at the height `y`.
pub view Speech(y: Int) {
  if voice.sounding is some(sounding) {
    caption = hear(sounding.losses).caption()
    match sounding.part {
      :target => <g class="speech from-frog" transform="translate(46 478)">
        <Balloon key={sounding.blurp} text={caption}/>
      </g>
      :attempt => {
        <circle key={sounding.blurp} class="puff" cx="200" cy="390" r="20"/>
        <g class="speech from-mud" transform="translate(200 {y})">
          <Balloon key={sounding.blurp} text={caption}/>
        </g>
      }
      :word => <g class="speech from-mud" transform="translate(200 {y})">
        <Sparks/>
        <Balloon text={play.challenge.phrase()}/>
      </g>
    }
  }
}

view Balloon(text: Str) {
  live half_width = 20 + 10 * text.char_count()

  <g class="balloon">
    <rect x={-@half_width} y="-27" width={2 * @half_width} height="52" rx="26"/>
    <path d="M -9 24 L 0 37 L 9 24"/>
    <text y="9">{text}</text>
  </g>
}

view Sparks() {
  for i in 0..spark_count {
    <g transform="rotate({i * 360 / spark_count}) scale({0.7 + F64(i % 3) * 0.2})">
      <circle class="spark" r="8" fill={Glaze.all[i % Glaze.all.size].color}/>
    </g>
  }
}
