// Helpers that listen at the loudspeaker, for the page tests.
import ./speaker { Speaker }

pub data FakeSpeaker { works: Bool = true }

pub FakeSpeaker is Speaker {
  fn wake(self) -> Bool { @works }
  fn play(self, _samples: [F32]) {}
  fn hush(self) {}
}

pub fn played() -> List<List<F32>> { Speaker.play.calls.map(call => call.args.samples) }
