// Runs on the audio thread, so it misses no samples however busy the page is.
registerProcessor(
  "recorder",
  class extends AudioWorkletProcessor {
    constructor() {
      super();
      this.port.postMessage("ready");
    }

    process([channels]) {
      this.port.postMessage({ at: currentFrame, block: channels[0] ?? new Float32Array(128) });
      return true;
    }
  },
);
