#!/usr/bin/env node
// Times how long the built page takes to open the slowest links that have been found.
import assert from "node:assert/strict";
import { withTab } from "./support/chromium.mjs";

// Each code comes with the number of lids that it has.
const links = [
  ["oo-oo-oo-oh-oo.4.2.265", 6],
  ["oo-oo-oo-oo-oh.4.2.6329", 6],
  ["oo-oh-ee-oh-oo.3.t.3430", 3],
];

// This leaves room for a slow or busy machine. cutter.tests has a closer limit, on the work.
const mostSeconds = 15;

// Runs in the page, and gives the seconds from the start of the visit until the lids are shown.
async function secondsToOpen(lidCount) {
  while (document.querySelectorAll(".on-shelf .lid").length < lidCount) {
    if (performance.now() > 120_000) throw new Error("the lids never came");
    await new Promise((resolve) => setTimeout(resolve, 10));
  }

  return performance.now() / 1000;
}

await withTab({}, async (tab) => {
  for (const [code, lidCount] of links) {
    await tab.visit(`/?puzzle=${code}`);
    const seconds = await tab.run(secondsToOpen, lidCount);
    console.log(`?puzzle=${code} opens in ${seconds.toFixed(1)} s.`);
    assert.ok(seconds < mostSeconds, "that's a long freeze");
  }
});
