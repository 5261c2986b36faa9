#!/usr/bin/env node
// Listens to what the built page sends to the loudspeaker in Chromium. The page tests put a fake in
// the place of speaker.stet, so only this would notice it go silent or play at the wrong speed.
import assert from "node:assert/strict";
import { readFile } from "node:fs/promises";
import { withTab } from "./support/chromium.mjs";

// These are written out here, so that the page isn't measured against itself.
const beatSeconds = 0.62;
const bandHertz = [290, 480, 740, 1080, 1400, 1800, 2350, 3050];
const bareDecibels = [0, 1.1, 2.8, 5.0, 6.7, 8.6, 10.7, 13.2];
const ooAhEe = [
  [0, 3, 2, 5, 6, 6, 6, 6],
  [3, 2, 0, 0, 3, 5, 3, 4],
  [0, 4, 6, 6, 6, 4, 1, 1],
];

const peak = (sound) => sound.reduce((most, sample) => Math.max(most, Math.abs(sample)), 0);

// Measures one pitch in a sound, in decibels, with a plain Fourier sum.
function level(sound, hertz, rate) {
  const step = (2 * Math.PI * hertz) / rate;
  const sum = (wave) => sound.reduce((total, sample, at) => total + sample * wave(step * at), 0);
  return 20 * Math.log10(Math.hypot(sum(Math.cos), sum(Math.sin)));
}

// The buzz's pitch in the middle of a blurp, from the delay at which it's most like itself.
function pitch(blurp, rate) {
  const middle = blurp.slice(0.2 * rate, 0.26 * rate);
  const likeness = (lag) =>
    middle.reduce((total, sample, at) => total + sample * (middle[at + lag] ?? 0), 0);
  const lags = Array.from({ length: rate / 50 }, (_, i) => Math.round(rate / 400) + i);
  return rate / lags.reduce((best, lag) => (likeness(lag) > likeness(best) ? lag : best));
}

// One click from the middle of a blurp, which rings out before the next.
function oneClick(blurp, rate) {
  const middle = blurp.slice(0.2 * rate, 0.225 * rate);
  const at = 0.2 * rate + middle.indexOf(Math.max(...middle));
  return blurp.slice(at - 0.001 * rate, at + 0.006 * rate);
}

const support = (name) => new URL(`support/${name}`, import.meta.url);
const script = await readFile(support("microphone.js"), "utf8");

await withTab({ script, extraFiles: { "/recorder.js": support("recorder.js") } }, async (tab) => {
  const now = () => tab.run(() => microphone.now());
  const record = (from, seconds) => tab.run((...args) => microphone.record(...args), from, seconds);

  // Presses a button while all is quiet, and returns where the sound that follows begins.
  async function start(label) {
    const from = await now();
    await tab.click(label);
    return tab.run((from) => microphone.onset(from), from);
  }

  async function hearBlurps(label) {
    const sound = await record(await start(label), 3 * beatSeconds);
    const length = sound.length / 3;
    return [0, 1, 2].map((i) => sound.slice(i * length, (i + 1) * length));
  }

  await tab.visit("/?puzzle=1");
  const target = await hearBlurps("Hear the target");
  const bare = await hearBlurps("Hear the mud");
  const rate = await tab.run(() => microphone.rate());

  for (const blurp of [...target, ...bare]) {
    assert.ok(0.15 < peak(blurp) && peak(blurp) < 1, `a blurp peaks at ${peak(blurp)}`);
    assert.ok(peak(blurp.slice(0.38 * rate, 0.42 * rate)) > 0.02, "a blurp ends early");
    assert.equal(peak(blurp.slice(0.5 * rate, 0.61 * rate)), 0, "a blurp runs on toward the next");
  }

  const hertz = pitch(bare[0], rate);
  assert.ok(100 < hertz && hertz < 118, `the mud buzzes at ${hertz} Hz, and not at about 109`);

  // Chromium's resampler takes up to half a decibel more from the highest bands.
  const click = oneClick(bare[0], rate);
  for (const [band, center] of bandHertz.entries()) {
    const lost = level(click, bandHertz[0], rate) - level(click, center, rate);
    const extra = lost - bareDecibels[band];
    assert.ok(-0.1 < extra && extra < 0.6, `the bare pot loses ${lost} dB at ${center} Hz`);
  }

  for (const [i, losses] of ooAhEe.entries()) {
    for (const [band, center] of bandHertz.entries()) {
      const lost = level(bare[i], center, rate) - level(target[i], center, rate);
      const error = Math.abs(lost - 6.02 * losses[band]);
      assert.ok(error < 1, `blurp ${i} loses ${lost} dB at ${center} Hz`);
    }
  }

  // A phone suspends the audio for a call, and the next press has to bring it back.
  await tab.run(() => microphone.interrupt());
  const [solved, wanted] = [(await hearBlurps("Hint")).flat(), target.flat()];

  // The browser resamples each sound from its own start time, so the last bit can differ.
  const errors = solved.map((sample, at) => sample - wanted[at]);
  assert.ok(peak(errors) < 1e-6, `a right attempt differs from the target by ${peak(errors)}`);

  // Switches the sound off during a blurp, and returns the next 10 ms with the same part of the
  // target. A slow machine may miss and hit a gap between two blurps, so this tries again.
  async function cutShort() {
    for (let tries = 0; tries < 20; tries++) {
      const from = await start("Hear the target");
      await record(from, 0.1);
      await tab.click("Sound");
      const sound = await record(from, 3 * beatSeconds);
      await tab.click("Sound");
      const cut = wanted.findIndex((sample, at) => Math.abs(sample - sound[at]) > 1e-4);
      const seconds = (cut / rate) % beatSeconds;
      if (0.08 < seconds && seconds < 0.38) {
        return [sound, wanted].map((whole) => whole.slice(cut, cut + 0.01 * rate));
      }
    }

    assert.fail("the switch never cut a blurp short");
  }

  const [fading, uncut] = await cutShort();
  assert.ok(peak(fading) > 0.2 * peak(uncut), "a sound stops dead, which clicks");

  // If a sound didn't stop the one before, that one would play on after the switch.
  await tab.click("Hear the mud");
  await tab.click("Hear the target");
  await record(await now(), 0.2);
  await tab.click("Sound");
  const rest = await record((await now()) + 0.1 * rate, 2);
  assert.equal(peak(rest), 0, "a sound plays on after it's switched off");

  // The audio's clock stands still from when the page is left until Back wakes it.
  await tab.click("Sound");
  await tab.run(() => {
    addEventListener("pageshow", () => (window.wokenAt = microphone.now()), { capture: true });
  });

  await record(await start("Hear the target"), 0.1);
  await tab.visit("/?puzzle=2");
  await tab.go(-1);
  const woken = await record(await tab.run(() => wokenAt), 1);
  assert.equal(peak(woken), 0, "a sound that was left plays on after Back");
});

console.log("The page plays the right sounds, at the right pitch, and stops when it's told to.");
