// The device's loudspeaker. It's a port so that a test can listen to what the page plays.
import browser
import ./filter { sample_rate }

pub port Speaker {
  // A browser allows sound only if this is called during a click or a key press. It returns false
  // if the browser has no audio.
  wake() -> Bool
  play(samples: [F32])
  hush()
}

pub data WebAudio {}

pub WebAudio is Speaker {
  fn wake(self) -> Bool { open_audio() }
  fn play(self, samples: [F32]) { start_sound(samples) }
  fn hush(self) { fade_out() }
}

data Playing { source: AudioBufferSourceNode, fader: GainNode }

var audio: AudioContext? = none
var playing: Playing? = none

// The browser pauses a page that's left, and its sound would go on from there after Back.
task drop_sound_on_leaving {
  window.on_pagehide(_ => if @playing.take() is some(sound) { sound.fader.disconnect() })
}

fn open_audio() -> Bool {
  if @audio is none and window.supports("AudioContext") { @audio = AudioContext() }
  context = @audio else return false
  resume(context)
  true
}

// A phone suspends a page's audio for a call, or when its screen is locked.
action resume(context: AudioContext) {
  restart if running

  await context.resume()
}

fn start_sound(samples: [F32]) {
  context = @audio else return
  fade_out()
  buffer = AudioBuffer(length: samples.size, sample_rate: sample_rate)
  buffer.copy_to_channel(samples, 0)
  source = AudioBufferSourceNode(context, buffer: buffer)
  fader = GainNode(context)
  source.connect(fader)
  fader.connect(context.destination)
  source.start()
  @playing = Playing { source, fader }
}

// A sound that stopped dead would click.
fn fade_out() {
  sound = @playing.take() else return
  now = sound.fader.context.current_time
  sound.fader.gain.set_target_at_time(0.0, now, 0.01)
  sound.source.stop(now + 0.08)
}
