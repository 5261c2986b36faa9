#!/usr/bin/env node
// Films the built page as lids land on the pot. Only the pixels will do, since Chromium can draw a
// moving shape somewhere other than where its box is, and where a paused picture shows it.
import assert from "node:assert/strict";
import { withTab } from "./support/chromium.mjs";

// This paints each stacked lid's hub a green that nothing else has. It slows the landing too, so
// that a busy machine still gets some frames of it.
const paint = (seconds) => `
  const sheet = new CSSStyleSheet();
  sheet.insertRule(".stacked .hub { fill: #0f0 !important }");
  sheet.insertRule(".stacked, .stacked * { animation-duration: ${seconds}s !important }");
  document.adoptedStyleSheets = [sheet];
`;

// Runs in the page, and gives the box around a frame's green, if it has any.
async function greenIn(frame) {
  const bytes = Uint8Array.from(atob(frame), (letter) => letter.charCodeAt(0));
  const picture = await createImageBitmap(new Blob([bytes]));
  const pen = new OffscreenCanvas(picture.width, picture.height).getContext("2d");
  pen.drawImage(picture, 0, 0);
  const { data, width } = pen.getImageData(0, 0, picture.width, picture.height);
  let box = null;
  for (let at = 0; at < data.length; at += 4) {
    if (data[at + 1] - Math.max(data[at], data[at + 2]) < 80) continue;
    const [x, y] = [(at / 4) % width, Math.floor(at / 4 / width)];
    box ??= { left: x, right: x, top: y };
    [box.left, box.right] = [Math.min(box.left, x), Math.max(box.right, x)];
  }

  return box;
}

// Runs in the page, and gives the columns that a hub covers when it's centered on the spindle.
function spindleColumns() {
  const knob = document.querySelector(".knob").getBoundingClientRect();
  const hub = document.querySelector(".stacked .hub").getBoundingClientRect();
  const middle = knob.x + knob.width / 2;
  return { left: middle - hub.width / 2 - 2, right: middle + hub.width / 2 + 2 };
}

// Runs in the page. A move sends the focus after its lid, which would scroll to it.
async function pressWithoutScrolling(label) {
  const top = scrollY;
  const buttons = [...document.querySelectorAll("button")];
  buttons.find((each) => (each.ariaLabel ?? each.textContent) === label).click();
  await new Promise(requestAnimationFrame);
  scrollTo(0, top);
}

async function untilLanded() {
  await new Promise(requestAnimationFrame);
  const lids = [...document.querySelectorAll(".stacked")];
  const moving = lids.flatMap((lid) => lid.getAnimations({ subtree: true }));
  await Promise.allSettled(moving.map((animation) => animation.finished));
}

// Checks that the lids are on the spindle in every frame, and gives how high they reach in each.
async function watch(tab, what, work) {
  const frames = await tab.film(() => work().then(() => tab.run(untilLanded)));
  const spindle = await tab.run(spindleColumns);
  const tops = [];
  for (const frame of frames) {
    const hubs = await tab.run(greenIn, frame);
    if (!hubs) continue;
    assert.ok(
      spindle.left <= hubs.left && hubs.right <= spindle.right,
      `after ${what}, a hub is at ${hubs.left} to ${hubs.right}, off the spindle`,
    );

    tops.push(hubs.top);
  }

  assert.ok(tops.length > 0, `after ${what}, no lid is seen`);
  return tops;
}

await withTab({ script: paint(3) }, async (tab) => {
  await tab.visit("/?puzzle=2");
  for (const [what, work] of [
    ["Stack Copper", () => tab.click("Stack Copper")],
    ["a reload", () => tab.reload()],
  ]) {
    const tops = await watch(tab, what, work);
    assert.ok(Math.min(...tops) < tops.at(-1), `after ${what}, the lid isn't seen coming down`);
  }
});

// Here lids land on others, and shift when one below is lifted or put back.
// The picture stays in sight as the first window scrolls, and partly leaves the second.
for (const device of [
  { width: 1280, height: 600, hasTouch: false },
  { width: 390, height: 844, hasTouch: true },
]) {
  await withTab({ script: paint(0.6), device }, async (tab) => {
    await tab.visit("/?puzzle=12");
    await tab.run(() => scrollTo(0, 40));
    for (const label of ["Stack Straw", "Stack Moss", "Lift Straw", "Undo", "Hint"]) {
      await watch(tab, label, () => tab.run(pressWithoutScrolling, label));
    }

    await tab.visit("/?puzzle=2");
    await watch(tab, "Back", () => tab.go(-1));
  });
}

console.log("Lids come down the spindle.");
