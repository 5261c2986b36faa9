// The page's account of how it's played.
import icons { Icon }
import widgets/shortcuts
import ./keys
import ./lesson_list { Stars }
import ./medals { Medal }

pub view Primer() {
  <ol class="primer">
    <li>
      <h3><Icon name={icons.audio_lines}/>"Mud has every pitch"</h3>
      <p>
        "A vowel is what's left when the right ones are weakened. The frog says the ones to aim for."
      </p>
    </li>
    <li>
      <h3><Icon name={icons.layers}/>"Notches weaken them"</h3>
      <p>
        "A notch cuts its pitch by the steps written under it. Stacked lids add up, in any order."
      </p>
    </li>
    <li>
      <h3><Icon name={icons.rotate_cw}/>"One sector per blurp"</h3>
      <p>
        "A lid's rim is rolled out under the blurps. Turn it with its arrows, or drag it sideways."
      </p>
    </li>
  </ol>
}

pub view Guide() {
  <Primer/>
  <p>"Press a blurp's card to hear just that blurp, from the frog and then from the mud."</p>
  <h3>"Tangles"</h3>
  <p>
    "Lids fit if together they cut no pitch deeper than the target does. A tangle has three or four lids, no spares and just one answer. Each lid alone fits at two turns or more, so you have to weigh them against each other. Beware of dead ends: two lids can fit together and still be wrong."
  </p>
  <h3>"Stars"</h3>
  <ul class="medals">
    for medal in Medal.all { <li><Stars medal={medal}/>" {medal.title}"</li> }
  </ul>
  <p class="muted">
    "For the third star, switch the curves off before your first move. Neither Undo nor coming back to a stack wins a star back, but Start again earns them afresh."
  </p>
  <h3>"Keys"</h3>
  <shortcuts.Sheet commands={keys.commands}/>
}
