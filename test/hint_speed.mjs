#!/usr/bin/env node
// A puzzle's Hint answers within a quarter of a second.
import assert from "node:assert/strict";
import { withPage } from "./support/page.mjs";

const limitMs = 250;

// This is processor time, so that a busy machine doesn't fail the test.
async function busyMs(page) {
  const { metrics } = await page.send("Performance.getMetrics");
  return 1000 * metrics.find(({ name }) => name === "ScriptDuration").value;
}

function hasAnswered() {
  const isLost = document.querySelector(".prompt").textContent.includes("No line can solve it");
  return isLost || document.querySelector(".throw:enabled") !== null;
}

async function timeHint(page) {
  const before = await busyMs(page);
  await page.run(() => document.querySelector(".tools button:has(.word)").click());
  await page.until(hasAnswered);
  return Math.round((await busyMs(page)) - before);
}

// Each throw of yours that's still to come makes the search 27 times as long, so the slowest hints
// are a puzzle's first, and those after a first throw that leaves nothing to find.
async function* positions(page) {
  const puzzles = ["meet", "cancel", "pair", "tables", "crosswind", "harvest"];
  await page.open("friends", []);
  await page.run(() => document.querySelector(".tools button:last-child").click());
  await page.until(() => document.querySelector(".puzzles .choice") !== null);
  const offered = await page.run(() => document.querySelectorAll(".puzzles .choice").length);
  assert.equal(offered, puzzles.length, "the menu has a puzzle that isn't timed");

  for (const puzzle of puzzles) yield [puzzle, []];
  for (const puzzle of ["pair", "crosswind", "harvest"]) {
    for (const stride of [3, 4, 5]) {
      for (const square of [1, 2, 5, 9]) yield [puzzle, [[square, stride]]];
    }
  }
}

await withPage(async (page) => {
  await page.send("Performance.enable", { timeDomain: "threadTicks" });
  const times = [];
  for await (const [puzzle, lines] of positions(page)) {
    await page.open({ puzzle }, lines);
    times.push({ puzzle, lines: lines.join(" "), ms: await timeHint(page) });
  }

  assert.deepEqual(times.filter(({ ms }) => ms > limitMs), []);
  const slowest = Math.max(...times.map(({ ms }) => ms));
  console.log(`The slowest of ${times.length} hints took ${slowest} ms.`);
});
