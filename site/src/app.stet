import widgets/toasts
import ./bench { Bench }
import ./keys
import ./play
import ./scene { Scene }
import ./speaker { Speaker, WebAudio }
import ./voice

with Speaker = WebAudio {}

// Every sound comes from the one synthesizer, unchanged.
claim never uses Speaker.play except [voice.play_part]

view Page() {
  <main class="app dark" on.keydown={keys.press(event)}>
    <Scene key={play.openings}/>
    <Bench key={play.openings}/>
    <toasts.ToastList/>
  </main>
}
