#!/usr/bin/env node
// A puzzle's Hint answers within a quarter of a second.
import assert from "node:assert/strict";
import { withPage } from "./support/page.mjs";
import { startTiming } from "./support/timing.mjs";

function hasAnswered() {
  const isLost = document.querySelector(".prompt").textContent.includes("No line can solve it");
  return isLost || document.querySelector(".throw:enabled") !== null;
}

async function askForHint(page) {
  await page.run(() => document.querySelector(".tools button:has(.word)").click());
  await page.until(hasAnswered);
}

// Each throw of yours that's still to come makes the search 27 times as long, so the slowest hints
// are a puzzle's first, and those after a first throw that leaves nothing to find.
async function* positions(page) {
  const puzzles = ["meet", "cancel", "pair", "tables", "crosswind", "harvest"];
  await page.open("friends");
  await page.run(() => document.querySelector(".tools button:last-child").click());
  await page.until(() => document.querySelector(".puzzles .choice") !== null);
  const offered = await page.run(() => document.querySelectorAll(".puzzles .choice").length);
  assert.equal(offered, puzzles.length, "the menu has a puzzle that isn't timed");

  for (const puzzle of puzzles) yield [puzzle, ""];
  for (const puzzle of ["pair", "crosswind", "harvest"]) {
    for (const stride of [3, 4, 5]) {
      for (const square of [1, 2, 5, 9]) yield [puzzle, `${square}/${stride}`];
    }
  }
}

await withPage(async (page) => {
  // A hint is found in the click's handler, so this meter counts just the page's scripts.
  const timing = await startTiming(page, "ScriptDuration");
  for await (const [puzzle, thrown] of positions(page)) {
    await page.open({ puzzle }, thrown);
    await timing.time(`${puzzle} after "${thrown}"`, () => askForHint(page));
  }

  timing.assertAllInTime("hints");
});
