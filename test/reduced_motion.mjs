#!/usr/bin/env node
// A pond that's left alone moves, unless the browser asks for reduced motion. This compares the
// whole picture, where a page test could only sample it.
import assert from "node:assert/strict";
import { withPage } from "./support/page.mjs";

async function movesInASecond() {
  async function picture() {
    // The page paints in each frame, so it has painted by the second one.
    for (let frame = 0; frame < 2; frame++) await new Promise(requestAnimationFrame);
    return document.querySelector("canvas").toDataURL();
  }

  const first = await picture();
  await new Promise((wake) => setTimeout(wake, 1000));
  return (await picture()) !== first;
}

await withPage(async (page) => {
  await page.resize(1280, 800, { touch: false });
  for (const [value, moves] of [["reduce", false], ["no-preference", true]]) {
    const features = [{ name: "prefers-reduced-motion", value }];
    await page.send("Emulation.setEmulatedMedia", { features });
    await page.open("friends", "7/3 9/3 1/3");
    assert.equal(await page.run(movesInASecond), moves, value);
  }
});
