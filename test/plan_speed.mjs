#!/usr/bin/env node
// A picked leaf's list appears within a quarter of a second.
import { withPage } from "./support/page.mjs";
import { startTiming } from "./support/timing.mjs";

// The search is slowest with every leaf afloat and the most rings on the water. The longest stride
// makes the most, and from square 4 it takes no leaf.
const crowded = (turns) => Array(turns).fill("4/5").join(" ");
const positions = ["", "7/3 9/3 1/3", crowded(6), crowded(7), crowded(17)];

async function pick(page, place) {
  await page.run((index) => document.querySelectorAll(".leaves button")[index].click(), place);
  await page.until(() => document.querySelector(".plans").textContent.includes("Plans suppose"));
}

await withPage(async (page) => {
  // The plans are found as the page is redrawn, which ScriptDuration leaves out, so this meter
  // counts all that the page does.
  const timing = await startTiming(page, "TaskDuration");
  for (const thrown of positions) {
    for (let place = 0; place < 10; place++) {
      await page.open("friends", thrown);
      await timing.time(`leaf ${place} after "${thrown}"`, () => pick(page, place));
    }
  }

  timing.assertAllInTime("lists");
});
