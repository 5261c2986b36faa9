// The hot springs at dusk. They reach far past the scene's viewBox, to fill a frame of any shape.

pub view Scenery() {
  <defs>
    <linearGradient id="dusk" gradientUnits="userSpaceOnUse" x1="0" y1="-150" x2="0" y2="470">
      <stop offset="0" stop-color="#191c3a"/>
      <stop offset="0.5" stop-color="#4a3158"/>
      <stop offset="0.82" stop-color="#b25a5c"/>
      <stop offset="1" stop-color="#f2a765"/>
    </linearGradient>
    <radialGradient id="vapor">
      <stop offset="0" stop-color="#ffeede" stop-opacity="0.4"/>
      <stop offset="1" stop-color="#ffeede" stop-opacity="0"/>
    </radialGradient>
  </defs>
  <rect x="-1000" y="-1500" width="2400" height="2100" fill="url(#dusk)"/>
  for i in 0..70 {
    <circle
      class="star"
      cx={i * i * 37 % 820 - 210}
      cy={i * 151 % 480 - 240}
      r={0.6 + F64(i % 3) * 0.4}
    />
  }
  <path class="moon" d="M 338 -75 a 26 26 0 1 0 24 38 a 24 24 0 0 1 -24 -38"/>
  <path
    fill="#6b3d55"
    d="M -1000 440 L -600 370 L -380 440 L -170 380 L -50 430 L 22 372 h 26 L 140 450 L 290 440 L 385 395 L 490 445 L 640 375 L 900 445 L 1400 400 V 600 H -1000 Z"
  />
  <path
    fill="#472c3e"
    d="M -1000 480 Q -400 430 -60 470 T 330 470 T 800 465 T 1400 480 V 600 H -1000 Z"
  />
  <path fill="#2f2028" d="M -1000 530 Q 200 480 1400 530 V 600 H -1000 Z"/>
  <ellipse class="pool" cx="372" cy="490" rx="44" ry="5"/>
  <ellipse class="pool" cx="8" cy="494" rx="52" ry="5"/>
  for i in 0..6 {
    <circle
      class="steam"
      cx={15 + i % 2 * 355}
      cy="470"
      r="40"
      fill="url(#vapor)"
      style.animation-delay="{i * -1500}ms"
    />
  }
}

// The frog is the teacher, and says the target.
pub view Frog(is_speaking: Bool) {
  <g class="frog" class.speaking={is_speaking} transform="translate(46 556)">
    <ellipse cy="20" rx="40" ry="13" fill="#57424a"/>
    <ellipse class="haunch" cx="-19" cy="4" rx="10" ry="9"/>
    <ellipse class="haunch" cx="19" cy="4" rx="10" ry="9"/>
    <ellipse class="skin" cy="-6" rx="22" ry="19"/>
    <ellipse class="throat" cy="3" rx="12" ry="9"/>
    for x in [-11, 11] {
      <circle class="skin" cx={x} cy="-24" r="8"/>
      <circle cx={x} cy="-25" r="5" fill="#fffaf0"/>
      <circle cx={x + 2} cy="-26" r="2.6" fill="#1d1618"/>
    }
    <path class="smile" d="M -13 -13 Q 0 -5 13 -13"/>
  </g>
}
