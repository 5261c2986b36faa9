#!/usr/bin/env node
// Drags lids all over the built page by their handles. It measures the page in every frame, since
// a page test looks only when a dropped row has finished sliding to its place.
import assert from "node:assert/strict";
import { withTab } from "./support/chromium.mjs";
import { dice, press } from "./support/playing.mjs";

const devices = [
  { width: 320, height: 640, hasTouch: true },
  { width: 844, height: 390, hasTouch: true },
  { width: 768, height: 1024, hasTouch: true },
  { width: 500, height: 600, hasTouch: false },
  { width: 1280, height: 600, hasTouch: false },
  { width: 1280, height: 800, hasTouch: false },
];

// These run in the page. A scroll bar of either kind changes one of the widths.
function watchWidths() {
  const page = document.documentElement;
  window.widths = new Set();
  (function measure() {
    widths.add(`${page.scrollWidth} in ${page.clientWidth}`);
    requestAnimationFrame(measure);
  })();
}

// Waits for the rows to come to rest, with one of them lifted or with none.
async function rest(isLifted) {
  const bench = document.querySelector(".bench");
  const isAtRest = () =>
    bench.getAnimations({ subtree: true }).length === 0 &&
    (bench.querySelector(".lifted") !== null) === isLifted;

  for (let frames = 0; frames < 3 || !isAtRest(); frames++) {
    if (frames > 1000) throw new Error("the rows never came to rest");
    await new Promise(requestAnimationFrame);
  }
}

function isUnder(label, { x, y }) {
  const handle = document.querySelector(`[aria-label="${label}"]`);
  const { left, right, top, bottom } = handle.getBoundingClientRect();
  return left <= x && x <= right && top <= y && y <= bottom;
}

for (const device of devices) {
  await withTab({ device }, async (tab) => {
    const { width, height } = device;
    const where = `at ${width} by ${height}`;
    const below = dice(width + height);
    const anywhere = () => ({ x: below(width), y: below(height) });
    await tab.visit("/?puzzle=12");
    await press(tab, "Stack Straw");
    await tab.run(watchWidths);

    // The page scrolls to reach each lid, and scrolls under one that's held near an edge.
    for (const [label, drop] of [
      ["Move Chalk", { x: width - 2, y: height - 2 }],
      ["Move Straw", { x: 2, y: height / 2 }],
      ["Move Plum", { x: width / 2, y: 2 }],
    ]) {
      await tab.pointer("down", await tab.reach(label));
      for (const point of [...Array.from({ length: 4 }, anywhere), drop]) {
        await tab.pointer("move", point);
        await tab.run(rest, true);
        assert.ok(await tab.run(isUnder, label, point), `${where}, "${label}" leaves the pointer`);
      }

      await tab.pointer("up", drop);
      await tab.run(rest, false);
    }

    const widths = await tab.run(() => [...widths]);
    assert.equal(widths.length, 1, `${where}, the page is ${widths.join(", then ")}`);
  });
}

console.log("A dragged lid stays under the pointer, and the page keeps its width.");
