#!/usr/bin/env node
// Presses on the pond throw a stone only when both presses of a double click or tap chose its line.
import assert from "node:assert/strict";
import { withPage } from "./support/page.mjs";

// Where a cell is on the screen. Columns and rows count from 1, from Gold's bank, and may have
// fractions. The picture's measures are those in paint/layout.stet.
function placeOf(column, row) {
  const pond = document.querySelector("canvas").getBoundingClientRect();
  const [along, across] = [(60 + 60 * column) / 1020, (60 * row - 6) / 588];
  const [x, y] = pond.height > pond.width ? [across, 1 - along] : [along, across];
  return { x: pond.x + x * pond.width, y: pond.y + y * pond.height };
}

// The line that's chosen, and the lines that have been thrown.
function readGame() {
  const buttons = [...document.querySelectorAll(".controls [aria-pressed=true]")];
  const { throws } = JSON.parse(localStorage.getItem("game"));
  return {
    chosen: buttons.length === 2 ? buttons.map((button) => button.textContent).join("/") : null,
    thrown: throws.map(({ row, stride }) => `${row + 1}/${stride}`),
  };
}

async function openPond(page, opening = "") {
  await page.open("friends", opening);
  await page.run(() => {
    window.heard = [];
    for (const name of ["click", "dblclick"]) addEventListener(name, () => heard.push(name));
  });
}

const hear = (page, ...events) => page.until((all) => heard.join() === all, events.join());

// A touch says when it happened, so that a busy machine doesn't pull a double tap apart.
function tap(page, place, timestamp) {
  const send = (type, touchPoints) =>
    page.send("Input.dispatchTouchEvent", { type, touchPoints, timestamp });
  return Promise.all([send("touchStart", [place]), send("touchEnd", [])]);
}

async function doubleTap(page, first, second) {
  const now = Date.now() / 1000;
  await tap(page, first, now);
  await hear(page, "click");
  await tap(page, second, now + 0.3);
  await hear(page, "click", "click", "dblclick");
}

function mouse(page, type, place, clickCount) {
  return page.send("Input.dispatchMouseEvent", { type, ...place, button: "left", clickCount });
}

async function click(page, place, count) {
  await mouse(page, "mousePressed", place, count);
  await mouse(page, "mouseReleased", place, count);
}

async function doubleClick(page, first, second) {
  await click(page, first, 1);
  await click(page, second, 2);
  await hear(page, "click", "click", "dblclick");
}

async function checkComparingTwoLines(page) {
  await page.resize(390, 700, { touch: true });
  for (const [doublePress, apart, expected] of [
    [doubleTap, 0, { chosen: null, thrown: ["5/3"] }],
    [doubleClick, 0, { chosen: null, thrown: ["5/3"] }],
    [doubleTap, 15, { chosen: "6/3", thrown: [] }],
  ]) {
    await openPond(page);

    // The seventh column's very middle is where stride 3 gives way to stride 4.
    const { x, y } = await page.run(placeOf, 6.75, 5);
    await doublePress(page, { x, y }, { x: x + apart, y });
    assert.deepEqual(await page.run(readGame), expected);
  }
}

// These are pairs of columns and rows, on either side of each kind of edge between two lines, and
// within one line.
const neighbors = [
  [[3, 4.3], [3, 4.7]],
  [[12, 1.7], [12, 1.3]],
  [[6.8, 2], [7.2, 2]],
  [[8.2, 9], [7.8, 9]],
  [[11.7, 6], [11.3, 6]],
  [[3.3, 6], [3.7, 6]],
  [[0.7, 7], [0.3, 7]],
  [[0.3, 7], [0.7, 7]],
  [[14.3, 3], [14.7, 3]],
  [[14.7, 3], [14.3, 3]],
  [[9.8, 7.8], [10.2, 8.2]],
];

// What each press chooses is found by making the two as separate clicks.
async function checkNeighbors(page, doublePress, opening) {
  await openPond(page, opening);
  const before = (await page.run(readGame)).thrown;
  const pairs = [];
  for (const cells of neighbors) {
    // A press on the bank keeps the stride, which is 4 when the page opens.
    await page.run(() => document.querySelector("[aria-label='Stride 4']").click());
    const places = await Promise.all(cells.map((cell) => page.run(placeOf, ...cell)));
    const chosen = [];
    for (const place of places) {
      await click(page, place, 1);
      chosen.push((await page.run(readGame)).chosen);
    }

    pairs.push({ places, chosen, isSame: chosen[0] === chosen[1] });
  }

  assert.ok(pairs.some(({ isSame }) => isSame) && pairs.some(({ isSame }) => !isSame));
  for (const { places, chosen, isSame } of pairs) {
    await openPond(page, opening);
    await doublePress(page, ...places);
    const expected = isSame
      ? { chosen: null, thrown: [...before, chosen[0]] }
      : { chosen: chosen[1], thrown: before };
    assert.deepEqual(await page.run(readGame), expected, `${doublePress.name} on ${chosen}`);
  }
}

// A double click throws nothing if something has come between its presses and their line.
async function checkInterruptions(page) {
  await openPond(page);
  const [here, below] = [await page.run(placeOf, 3, 5), await page.run(placeOf, 3, 6)];
  const key = (name) => page.send("Input.dispatchKeyEvent", { type: "keyDown", key: name });
  const turnPlayed = () => page.until(() => document.querySelector(".aiming") !== null);

  // Each returns the throws that it has made by other means.
  const interruptions = {
    async "a key chose the second press's line"() {
      await click(page, here, 1);
      await key("ArrowDown");
      await click(page, below, 2);
      return [];
    },
    async "a key chose another line during the second press"() {
      await click(page, here, 1);
      await mouse(page, "mousePressed", here, 2);
      await key("ArrowDown");
      await mouse(page, "mouseReleased", here, 2);
      return [];
    },
    async "the second press was dragged to another line"() {
      await click(page, here, 1);
      await mouse(page, "mousePressed", here, 2);
      await mouse(page, "mouseMoved", below, 0);
      await mouse(page, "mouseReleased", below, 2);
      return [];
    },
    async "the first press came while a turn was playing"() {
      for (const name of ["ArrowDown", "t"]) await key(name);
      await click(page, here, 1);
      await turnPlayed();
      await click(page, here, 2);
      return ["5/4"];
    },
    async "the first press was for the other side"() {
      for (const name of ["ArrowDown", "t"]) await key(name);
      await turnPlayed();
      await click(page, await page.run(placeOf, 12, 5), 1);
      await key("u");
      await click(page, here, 2);
      return [];
    },
  };

  const wrong = [];
  for (const [name, steps] of Object.entries(interruptions)) {
    await openPond(page);
    const thrown = await steps();
    await hear(page, "click", "click", "dblclick");
    if ((await page.run(readGame)).thrown.join() !== thrown.join()) wrong.push(name);
  }

  assert.deepEqual(wrong, []);
}

await withPage(async (page) => {
  await checkComparingTwoLines(page);
  for (const opening of ["", "1/3"]) {
    await page.resize(390, 700, { touch: true });
    await checkNeighbors(page, doubleTap, opening);
    await page.resize(1280, 800, { touch: false });
    await checkNeighbors(page, doubleClick, opening);
  }

  await checkInterruptions(page);
});
