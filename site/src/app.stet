import widgets/toasts
import ./bench { Bench }
import ./keys
import ./play
import ./scene { Scene }
import ./speaker { Speaker, WebAudio }

with Speaker = WebAudio {}

view Page() {
  <main class="app dark" on.keydown={keys.press(event)}>
    <Scene key={play.challenge.code()}/>
    <Bench key={play.challenge.code()}/>
    <toasts.ToastList/>
  </main>
}
