// The mud pot, whose mouth takes the shape of whatever it's saying.
import ./hearing { Heard }
import ./vowels { Vowel }

// Half the width and half the height of the mouth.
table lips_for(vowel: Vowel) -> (Int, Int) {
  :oo => (10, 10)
  :oh => (16, 19)
  :ah => (25, 26)
  :aa => (35, 21)
  :eh => (33, 14)
  :ee => (42, 8)
  :er => (20, 11)
}

// Every mouth has the same two curves, so that the browser can morph one into another.
fn mouth(heard: Heard?, is_happy: Bool) -> Text {
  (half_width, top, bottom) = match heard {
    some(:exactly(vowel)) | some(:nearly(vowel)) => {
      (width, height) = lips_for(vowel)
      (width, -height * 4 / 3, height * 4 / 3)
    }
    some(:mud) => (26, -18, 2)
    none => if is_happy { (36, 4, 34) } else { (20, 2, 8) }
  }

  (left, right) = (-half_width, half_width)
  "M {left} 0 C {left} {top} {right} {top} {right} 0 C {right} {bottom} {left} {bottom} {left} 0 Z"
}

pub view Pot(heard: Heard?, is_happy: Bool) {
  <defs>
    <radialGradient id="clay" cx="0.38" cy="0.3" r="0.8">
      <stop offset="0" stop-color="#c98258"/>
      <stop offset="0.6" stop-color="#9c583d"/>
      <stop offset="1" stop-color="#5c3029"/>
    </radialGradient>
  </defs>
  <ellipse cx="200" cy="566" rx="125" ry="15" fill="#1c1217"/>
  <g class="pot" class.speaking={heard is not none}>
    <path fill="url(#clay)" d="M 98 396 C 50 470 80 572 200 572 S 350 470 302 396 Z"/>
    <ellipse cx="200" cy="394" rx="112" ry="30" fill="#d6956a"/>
    <Mud/>
    for x in [164, 236] { <Eye x={x} is_smiling={is_happy and heard is none}/> }
    for x in [130, 270] { <ellipse class="cheek" cx={x} cy="500" rx="15" ry="9"/> }
    <path class="mouth" transform="translate(200 522)" d={mouth(heard, is_happy)}/>
  </g>
}

view Mud() {
  <ellipse class="mud" cx="200" cy="393" rx="99" ry="22"/>
  <path
    class="mud"
    d="M 112 400 q 4 14 3 40 a 7 7 0 0 0 14 0 q 0 -14 6 -14 q 5 0 6 6 a 6 6 0 0 0 12 -1 q 0 -14 10 -20 Z M 246 408 q 12 8 12 36 a 8 8 0 0 0 16 0 q -2 -30 12 -44 Z"
  />
  <ellipse class="ripple" cx="200" cy="394" rx="58" ry="11"/>
  for i, x in [140, 256, 176, 228] key i {
    <path
      class="bubble"
      d="M {x - 12} {396 + i * 3} a 12 12 0 0 1 24 0 q -12 5 -24 0"
      style.animation-delay="{i * -730}ms"
    />
  }
}

view Eye(x: Int, is_smiling: Bool) {
  <g transform="translate({x} 468)">
    if is_smiling {
      <path class="closed-eye" d="M -15 6 Q 0 -16 15 6"/>
    } else {
      <g class="eye">
        <ellipse rx="17" ry="19" fill="#fffaf0"/>
        <circle cy="-4" r="8.5" fill="#2a1614"/>
        <circle cx="-3" cy="-7" r="2.6" fill="#fff"/>
      </g>
    }
  </g>
}
