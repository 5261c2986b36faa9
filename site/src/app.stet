import ./bench { Bench }
import ./scene { Scene }
import ./speaker { Speaker, WebAudio }

with Speaker = WebAudio {}

view Page() {
  <main class="app dark"><Scene/><Bench/></main>
}
