#!/usr/bin/env node
// Presses Back and Forward in the built page. Chromium then wakes the page that was left, with all
// of its vars as they were, which a page test's `back()` never does.
import assert from "node:assert/strict";
import { withTab } from "./support/chromium.mjs";
import { chooseLesson, look, press } from "./support/playing.mjs";

const friendsLink = "/?puzzle=oo-ah-ee.3.1.7";

// This counts the sounds that a page starts, from when it's loaded or woken.
const script = `
  addEventListener("pageshow", (event) => Object.assign(window, { wasWoken: event.persisted, sounds: 0 }));
  const start = AudioBufferSourceNode.prototype.start;
  AudioBufferSourceNode.prototype.start = function () { window.sounds++; start.call(this); };
`;

// Leaves the page by the address bar, has a second visit to a lesson, and presses Back twice.
async function comeBackAfter(tab, lesson, labels) {
  await tab.visit(friendsLink);
  await chooseLesson(tab, lesson);
  await press(tab, ...labels);
  await tab.go(-1);
  await tab.go(-1);
  assert.ok(await tab.run(() => wasWoken), "the page was loaded afresh, so this tests nothing");
  return look(tab);
}

// Back brings the stack that was last left, silently.
await withTab({ script }, async (tab) => {
  await tab.visit("/?puzzle=13");
  await press(tab, "Stack Copper");
  const back = await comeBackAfter(tab, 13, ["Stack Straw", "Turn Straw left"]);
  assert.deepEqual(back.lids.onPot, ["Straw", "Copper"]);
  assert.equal(back.lids.sectors[0], "00000114");
  assert.ok(back.hasNote && !back.canUndo);
  await tab.run(() => new Promise((resolve) => setTimeout(resolve, 1000)));
  assert.equal(await tab.run(() => sounds), 0);

  await press(tab, "Turn Cobalt left");
  await tab.reload();
  assert.deepEqual((await look(tab)).lids.onPot, ["Straw", "Copper"]);

  const bare = await comeBackAfter(tab, 13, ["Start again"]);
  assert.deepEqual([bare.lids.onPot, bare.hasNote], [[], false]);
});

// It brings the hint that was had, too.
await withTab({ script }, async (tab) => {
  await tab.visit("/?puzzle=2");
  await press(tab, "Curves");
  assert.deepEqual((await comeBackAfter(tab, 2, ["Hint"])).lids.onPot, ["Copper"]);
  await press(tab, "Turn Cobalt right", "Stack Cobalt");
  assert.equal((await look(tab)).stars, 1);
});

console.log("Back and Forward open a puzzle as a reload would.");
