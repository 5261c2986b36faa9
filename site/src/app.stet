import widgets/toasts
import ./bench { Bench }
import ./scene { Scene }
import ./speaker { Speaker, WebAudio }
import ./play

with Speaker = WebAudio {}

view Page() {
  <main class="app dark">
    <Scene key={play.challenge.code()}/>
    <Bench key={play.challenge.code()}/>
    <toasts.ToastList/>
  </main>
}
