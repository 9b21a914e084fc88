#!/usr/bin/env node
// A picked leaf's list appears within a quarter of a second.
import assert from "node:assert/strict";
import { withPage } from "./support/page.mjs";

const limitMs = 250;

// The search is slowest with every leaf afloat and the most rings on the water. The longest stride
// makes the most, and from square 4 it takes no leaf.
const crowded = (turns) => Array(turns).fill([4, 5]);
const positions = [[], [[7, 3], [9, 3], [1, 3]], crowded(6), crowded(7), crowded(17)];

// This is processor time, so that a busy machine doesn't fail the test. The plans are found as the
// page is redrawn, which ScriptDuration leaves out, so it counts all that the page does.
async function busyMs(page) {
  const { metrics } = await page.send("Performance.getMetrics");
  return 1000 * metrics.find(({ name }) => name === "TaskDuration").value;
}

async function timePick(page, place) {
  const before = await busyMs(page);
  await page.run((index) => document.querySelectorAll(".leaves button")[index].click(), place);
  await page.until(() => document.querySelector(".plans").textContent.includes("Plans suppose"));
  return Math.round((await busyMs(page)) - before);
}

await withPage(async (page) => {
  await page.send("Performance.enable", { timeDomain: "threadTicks" });
  const times = [];
  for (const lines of positions) {
    for (let leaf = 0; leaf < 10; leaf++) {
      await page.open("friends", lines);
      times.push({ turn: lines.length + 1, leaf, ms: await timePick(page, leaf) });
    }
  }

  assert.deepEqual(times.filter(({ ms }) => ms > limitMs), []);
  const slowest = Math.max(...times.map(({ ms }) => ms));
  console.log(`The slowest of ${times.length} lists took ${slowest} ms.`);
});
