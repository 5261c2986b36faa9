// Runs in the page, and records all that its real audio graph sends to the loudspeaker.
const samples = [];
let context = null;

window.AudioContext = class extends AudioContext {
  #tap = new GainNode(this);
  #ready;

  constructor(...options) {
    super(...options);
    context = this;
    this.#tap.connect(super.destination);
    this.#ready = this.#startRecording();
  }

  // The audio's clock is held until the recorder is ready, so that the first sound is all there.
  async #startRecording() {
    await Promise.all([this.suspend(), this.audioWorklet.addModule("/recorder.js")]);
    const recorder = new AudioWorkletNode(this, "recorder", { numberOfOutputs: 0 });
    await new Promise((resolve) => (recorder.port.onmessage = resolve));
    recorder.port.onmessage = ({ data: { at, block } }) => {
      while (samples.length < at) samples.push(0);
      samples.push(...block);
    };

    this.#tap.connect(recorder);
    await super.resume();
  }

  get destination() {
    return this.#tap;
  }

  async resume() {
    await this.#ready;
    return super.resume();
  }
};

async function until(condition, complaint) {
  for (const deadline = Date.now() + 30_000; !condition(); ) {
    if (Date.now() > deadline) throw new Error(complaint);
    await new Promise((resolve) => setTimeout(resolve, 20));
  }
}

// A place in the recording is a count of samples.
window.microphone = {
  rate: () => context.sampleRate,
  now: () => (context ? Math.round(context.currentTime * context.sampleRate) : 0),
  interrupt: () => context.suspend(),

  // Waits for the first sound after a place, and returns where it begins. Chromium's resampler
  // sometimes leaves a speck of rounding in the sample before that.
  async onset(from) {
    const find = () => samples.findIndex((sample, at) => at >= from && Math.abs(sample) > 1e-6);
    await until(() => find() >= 0, "the page is silent");
    return find();
  },

  async record(from, seconds) {
    const to = from + Math.round(seconds * context.sampleRate);
    await until(() => samples.length >= to, "the audio has stopped");
    return samples.slice(from, to);
  },
};
