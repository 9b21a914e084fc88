#!/usr/bin/env node
// A puzzle's Hint answers within a quarter of a second.
import assert from "node:assert/strict";
import { withPage } from "./support/page.mjs";

const limitMs = 250;

// This is processor time, so that a busy machine doesn't fail the test.
async function busyMs(page) {
  const { metrics } = await page.send("Performance.getMetrics");
  return 1000 * metrics.find(({ name }) => name === "ScriptDuration").value;
}

async function timeHint(page) {
  const before = await busyMs(page);
  await page.run(() => document.querySelector(".tools button:has(.word)").click());
  await page.until(() => document.querySelector(".throw:enabled, .toast") !== null);
  return Math.round((await busyMs(page)) - before);
}

await withPage(async (page) => {
  await page.send("Performance.enable", { timeDomain: "threadTicks" });
  await page.open({ puzzle: "harvest" }, []);
  const ms = await timeHint(page);
  assert.ok(ms <= limitMs, `Harvest's first hint took ${ms} ms`);
  console.log(`Harvest's first hint took ${ms} ms.`);
});
