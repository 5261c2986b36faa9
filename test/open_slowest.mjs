#!/usr/bin/env node
// Times how long the built page takes to open the slowest links that have been found.
import assert from "node:assert/strict";
import { withTab } from "./support/chromium.mjs";

const codes = ["oo-oo-oo-oh-oo.4.2.265", "oo-oo-oo-oo-oh.4.2.6329"];

// This leaves room for a slow or busy machine. cutter.tests has a closer limit, on the work.
const mostSeconds = 15;

// Runs in the page, and gives the seconds from the start of the visit until six lids are shown.
async function secondsToOpen() {
  while (document.querySelectorAll(".on-shelf .lid").length < 6) {
    if (performance.now() > 120_000) throw new Error("the lids never came");
    await new Promise((resolve) => setTimeout(resolve, 10));
  }

  return performance.now() / 1000;
}

await withTab({}, async (tab) => {
  for (const code of codes) {
    await tab.visit(`/?puzzle=${code}`);
    const seconds = await tab.run(secondsToOpen);
    console.log(`?puzzle=${code} opens in ${seconds.toFixed(1)} s.`);
    assert.ok(seconds < mostSeconds, "that's a long freeze");
  }
});
