#!/usr/bin/env node
// Presses Back and Forward in the built page. Chromium then wakes the page that was left, with all
// of its vars as they were, which a page test's `back()` never does.
import assert from "node:assert/strict";
import { isDeepStrictEqual } from "node:util";
import { withTab } from "./support/chromium.mjs";
import { chooseLesson, dice, look, press } from "./support/playing.mjs";

const friendsLink = "/?puzzle=oo-ah-ee.3.1.7";

// This counts the sounds that a page starts, from when it's loaded or woken.
const script = `
  addEventListener("pageshow", (event) => {
    window.wasWoken = event.persisted;
    window.sounds = 0;
  });
  const start = AudioBufferSourceNode.prototype.start;
  AudioBufferSourceNode.prototype.start = function () { window.sounds++; start.call(this); };
`;

// Leaves the page by the address bar, has a second visit to a lesson, and goes all the way Back.
async function comeBackAfter(tab, lesson, labels) {
  await tab.visit(friendsLink);
  await chooseLesson(tab, lesson);
  await press(tab, ...labels);
  while (await tab.go(-1));
  assert.ok(await tab.run(() => wasWoken), "the page was loaded afresh, so this tests nothing");
  return look(tab);
}

// Back brings the stack that was last left, silently.
await withTab({ script }, async (tab) => {
  await tab.visit("/?puzzle=13");
  await press(tab, "Stack Copper");
  const back = await comeBackAfter(tab, 13, ["Stack Straw", "Turn Straw left"]);
  assert.deepEqual(back.lids.onPot, ["Straw", "Copper"]);
  assert.equal(back.lids.sectors[0], "00000114");
  assert.ok(back.hasNote && !back.canUndo);
  await tab.run(() => new Promise((resolve) => setTimeout(resolve, 1000)));
  assert.equal(await tab.run(() => sounds), 0);

  await press(tab, "Turn Cobalt left");
  await tab.reload();
  assert.deepEqual((await look(tab)).lids.onPot, ["Straw", "Copper"]);

  const bare = await comeBackAfter(tab, 13, ["Start again"]);
  assert.deepEqual([bare.lids.onPot, bare.hasNote], [[], false]);
});

// It brings the hint that was had, too.
await withTab({ script }, async (tab) => {
  await tab.visit("/?puzzle=2");
  await press(tab, "Curves");
  assert.deepEqual((await comeBackAfter(tab, 2, ["Hint"])).lids.onPot, ["Copper"]);
  await press(tab, "Turn Cobalt right", "Stack Cobalt");
  assert.equal((await look(tab)).stars, 1);
});

// The curves cost a star if they show on the stack that comes back, and only then.
for (const [first, second, stars] of [
  [[], ["Curves", "Stack Copper"], 3],
  [["Curves"], ["Stack Copper", "Lessons", "Lesson 3 ·", "Curves", "Curves"], 3],
  [["Curves"], ["Stack Copper", "Lessons", "Lesson 3 ·", "Curves"], 2],
  [[], ["Curves", "Stack Copper", "Lessons", "Lesson 3 ·", "Curves"], 2],
]) {
  await withTab({ script }, async (tab) => {
    await tab.visit("/?puzzle=2");
    await press(tab, ...first);
    if ((await comeBackAfter(tab, 2, second)).hasCurves) await press(tab, "Curves");
    await tab.reload();
    await press(tab, "Turn Cobalt right", "Stack Cobalt");
    assert.equal((await look(tab)).stars, stars);
  });
}

// An address with no puzzle gives the first unsolved lesson, and no panel is left open.
await withTab({ script }, async (tab) => {
  await tab.visit("/");
  await press(tab, "How to play");
  const back = await comeBackAfter(tab, 1, ["Hint"]);
  assert.deepEqual([back.lesson, back.hasPanel], [2, false]);
});

// Plays two lessons at random, and leaves and returns by every route. Each has to open as it was
// last seen after a move, and to earn the stars for the help that was seen with that stack.
async function wander(tab, seed) {
  const below = dice(seed);
  const pick = (choices) => choices[below(choices.length)];
  const [dealt, left] = [{}, {}];
  for (const lesson of [1, 2]) {
    await tab.visit(`/?puzzle=${lesson}`);
    dealt[lesson] = (await look(tab)).lids;
  }

  // `stars` is the most that can still be earned, and is null until the first move.
  let [seen, stars, wakings] = [await look(tab), null, 0];
  const routes = {
    "address bar": () => tab.visit(`/?puzzle=${3 - seen.lesson}`).then(() => true),
    list: () => chooseLesson(tab, 3 - seen.lesson).then(() => true),
    reload: () => tab.reload().then(() => true),
    back: () => tab.go(-1),
    "far back": () => tab.go(-2),
    forward: () => tab.go(1),
  };

  for (let step = 0; step < 150; step++) {
    if (seen.stars || pick([true, false])) {
      const route = pick(Object.keys(routes));
      if (!(await routes[route]())) continue;
      if (await tab.run(() => wasWoken)) wakings++;
      seen = await look(tab);
      const kept = left[seen.lesson];
      assert.deepEqual(
        [seen.lids, seen.hasNote, seen.canUndo],
        [kept?.lids ?? dealt[seen.lesson], kept !== undefined, false],
        `step ${step}, by ${route}, opens lesson ${seen.lesson} unlike it was left`,
      );

      stars = kept?.stars ?? null;
    } else {
      const lid = pick([...seen.lids.onPot, ...seen.lids.onShelf]);
      const toggle = `${seen.lids.onPot.includes(lid) ? "Lift" : "Stack"} ${lid}`;
      const turn = `Turn ${lid} right`;
      const moves = [toggle, toggle, turn, turn, turn];
      const label = pick([...moves, "Curves", "Curves", "Hint", "Start again"]);
      await press(tab, label);
      seen = await look(tab);
      if (label === "Start again") stars = null;
      else if (label !== "Curves") stars = label === "Hint" ? 1 : (stars ?? 3);
    }

    if (stars && seen.hasCurves) stars = Math.min(stars, 2);
    if (seen.stars) assert.equal(seen.stars, stars, `step ${step} earns the wrong stars`);
    const isKept = !seen.stars && !isDeepStrictEqual(seen.lids, dealt[seen.lesson]);
    left[seen.lesson] = isKept ? { lids: seen.lids, stars } : undefined;
  }

  assert.ok(wakings > 0, "no page was woken, so this tests nothing");
}

for (const seed of [1, 2]) await withTab({ script }, (tab) => wander(tab, seed));

console.log("Back and Forward open a puzzle as a reload would.");
