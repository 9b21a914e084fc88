#!/usr/bin/env node
// A result card's heading, border and glow are in a side's color only when that side has won.
import assert from "node:assert/strict";
import { quietGame } from "./support/games.mjs";
import { withPage } from "./support/page.mjs";

const gold = [255, 201, 92], violet = [201, 162, 255], neutral = [185, 194, 194];

const draw = `${quietGame(16)} 4/3 5/5 6/4 6/4`;

const endings = [
  ["friends", quietGame(20), "Gold wins", gold],
  ["friends", `${quietGame(16)} 2/3 1/5 1/3 6/5`, "Violet wins", violet],
  ["friends", draw, "A draw", neutral],
  [{ duel: "otter" }, draw, "A draw", neutral],
  [{ puzzle: "cancel" }, "3/4 5/3 5/4", "Solved", gold],
  [{ puzzle: "cancel" }, "3/4 5/3 1/3", "Not quite", neutral],
  [{ puzzle: "tables" }, "9/4 6/5 6/4 1/4", "Not quite", neutral],
];

// The card's heading, and the red, green and blue of that, of its border and of its glow.
function readCard() {
  const card = document.querySelector(".result"), heading = card.querySelector("h2");
  const { borderTopColor, boxShadow } = getComputedStyle(card);
  const colors = [getComputedStyle(heading).color, borderTopColor, boxShadow].map((color) => {
    const scale = color.startsWith("color(srgb") ? 255 : 1;
    return color.match(/[\d.]+/g).slice(0, 3).map((part) => Math.round(part * scale));
  });

  return [heading.textContent, ...colors];
}

await withPage(async (page) => {
  for (const [mode, thrown, verdict, color] of endings) {
    await page.open(mode, thrown);
    assert.deepEqual(await page.run(readCard), [verdict, color, color, color]);
  }
});
