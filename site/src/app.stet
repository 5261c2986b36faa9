import ./bench { Bench }
import ./speaker { Speaker, WebAudio }

with Speaker = WebAudio {}

view Page() {
  <main class="app dark"><Bench/></main>
}
