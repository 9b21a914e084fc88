#!/usr/bin/env node
// On a phone on its side, all that a turn needs is wholly in view, and nothing overlaps, whatever
// the prompt, the sentence or a reminder says.
import assert from "node:assert/strict";
import { quietGame } from "./support/games.mjs";
import { withPage } from "./support/page.mjs";

// These are the limits' corners, common phones, and both sides of each place where the styles change.
const widths = [568, 600, 601, 640, 667, 749, 750, 844, 932];
const heights = [280, 300, 319, 320, 360, 375, 389, 390, 430];
const sizes = widths
  .flatMap((width) => heights.map((height) => [width, height]))
  .filter(([width, height]) => width >= 750 || height >= 320);

// No game can say more than these.
const leaves = ["A3", "B3", "C4", "D3", "E3", "F3", "G3", "H4", "J3", "K3"];
const longestWords = {
  ".promise": leaves.map((leaf) => `Delays ${leaf} to turn 20.`).join(" "),
  ".prompt":
    "Your turn. Duckling will take A3, B3, C4, D3 and E3 unless you cancel the wave. " +
    "This stone can't stop Duckling taking F3, G3, H4, J3 and K3.",
  ".plan small": "turn 20, gain 60",
};

async function beginPlan(page, ...answer) {
  await page.open("friends");
  for (const label of ["Pick B3", "7/4", "Throw", ...answer, "Throw"]) await page.press(label);
}

async function showCard(page, mode, thrown) {
  await page.open(mode, thrown);
  await page.until(() => document.querySelector(".result") !== null);
  await page.run(() => document.getAnimations().forEach((animation) => animation.finish()));
}

const screens = {
  async "a duel with a leaf picked"(page) {
    await page.open({ duel: "duckling" });
    await page.press("Pick B3");
  },
  async "a reminder"(page) {
    await beginPlan(page, "Square 9", "Stride 3");
    for (const label of ["3/3", "Pick K3"]) await page.press(label);
  },
  async "a plan that is off"(page) {
    await beginPlan(page, "Square 2", "Stride 4");
    await page.press("Pick K3");
  },
  "the longest brief": (page) => page.open({ puzzle: "meet" }),
  "a duel's card": (page) => showCard(page, { duel: "duckling" }, quietGame(20)),
  "the widest card": (page) => showCard(page, { puzzle: "harvest" }, "2/4 6/3 7/4"),
};

// Gives what's wrong with the page as it is, and with the longest words in it.
function inspect(longestWords) {
  const faults = [];
  const all = (selector) => [...document.querySelectorAll(selector)];
  const nameOf = (element) => element.ariaLabel ?? element.className;

  // A line of text is measured to the whole pixel.
  const slack = 1;
  const holds = (outer, inner) =>
    inner.left >= outer.left - slack && inner.right <= outer.right + slack &&
    inner.top >= outer.top - slack && inner.bottom <= outer.bottom + slack;
  const overlap = (a, b) =>
    Math.min(a.right, b.right) - Math.max(a.left, b.left) > slack &&
    Math.min(a.bottom, b.bottom) - Math.max(a.top, b.top) > slack;

  function checkParts() {
    const { clientWidth, clientHeight } = document.documentElement;
    const screen = new DOMRect(0, 0, clientWidth, clientHeight);
    const pond = document.querySelector("canvas").getBoundingClientRect();
    const parts = all(
      ".points, .player, .turn, .tools button, .prompt, canvas, .promise, .controls button, " +
      ".leaves button, .reminder, .plans",
    ).map((element) => [nameOf(element), element.getBoundingClientRect()]);

    for (const [i, [name, box]] of parts.entries()) {
      if (!holds(screen, box)) faults.push(`${name} is off the screen`);
      for (const [other, otherBox] of parts.slice(0, i)) {
        if (overlap(box, otherBox)) faults.push(`${name} overlaps ${other}`);
      }
    }

    for (const element of all(".score, .prompt, .promise, .controls button, .reminder, .result")) {
      const contents = new Range();
      contents.selectNodeContents(element);
      const spills = !holds(element.getBoundingClientRect(), contents.getBoundingClientRect());
      if (element.textContent && spills) faults.push(`${nameOf(element)} spills out`);
    }

    for (const card of all(".result")) {
      if (!holds(pond, card.getBoundingClientRect())) faults.push("the card spills off the pond");
    }

    if (Math.abs(pond.width / pond.height - 1020 / 588) > 0.01) faults.push("the pond is misshapen");
    if (pond.width < 0.38 * clientWidth && pond.height < 0.6 * clientHeight) {
      faults.push("the pond is tiny");
    }

    for (const list of all(".plans")) {
      const fade = parseFloat(getComputedStyle(list).maskImage.match(/[\d.]+px/));
      const fits = (plan) => plan.offsetHeight <= list.clientHeight - fade;
      const plans = all(".plans .plan");
      if (plans.length === 0) faults.push("the picked leaf has no plans to measure");
      if (!plans.every(fits)) faults.push("there's no room for a whole plan");
      if (list.scrollWidth > list.clientWidth) faults.push("the plans are cut off at the side");
    }

    return JSON.stringify(pond);
  }

  const pond = checkParts();
  if (document.querySelector(".result")) return faults;

  // The page's own elements are put back, since it goes on drawing them.
  const swaps = Object.entries(longestWords).flatMap(([part, words]) => {
    const pairs = all(part).map((element) => [element.cloneNode(), element]);
    for (const [standIn, element] of pairs) {
      standIn.textContent = words;
      element.replaceWith(standIn);
    }

    if (checkParts() !== pond) faults.push(`a long ${part} moves the pond`);
    return pairs;
  });

  for (const [standIn, element] of swaps) standIn.replaceWith(element);
  return faults;
}

await withPage(async (page) => {
  const faults = new Map();
  for (const [screen, show] of Object.entries(screens)) {
    await show(page);

    // With a mouse, scroll bars take some of the room.
    for (const touch of [true, false]) {
      for (const [width, height] of sizes) {
        await page.resize(width, height, { touch });
        const [fault] = await page.run(inspect, longestWords);
        const place = `${width} by ${height}${touch ? "" : " with a mouse"}, in ${screen}`;
        if (fault) faults.set(fault, [...(faults.get(fault) ?? []), place]);
      }
    }
  }

  const report = [...faults].map(([fault, at]) => `${fault} at ${at[0]}, and ${at.length - 1} more`);
  assert.deepEqual(report, []);
});
