#!/usr/bin/env node
// Presses on the pond throw a stone only when both presses of a double click or tap chose its line.
import assert from "node:assert/strict";
import { withPage } from "./support/page.mjs";

// Where a cell is on the screen. Columns and rows count from 1, from Gold's bank, and may have
// fractions. The picture's measures are those in paint/layout.stet.
function placeOf(column, row) {
  const pond = document.querySelector("canvas").getBoundingClientRect();
  const [along, across] = [(60 + 60 * column) / 1020, (60 * row - 6) / 588];
  const [x, y] = pond.height > pond.width ? [across, 1 - along] : [along, across];
  return { x: pond.x + x * pond.width, y: pond.y + y * pond.height };
}

// The line that's chosen, and the lines that have been thrown.
function readGame() {
  const buttons = [...document.querySelectorAll(".controls [aria-pressed=true]")];
  const { throws } = JSON.parse(localStorage.getItem("game"));
  return {
    chosen: buttons.length === 2 ? buttons.map((button) => button.textContent).join("/") : null,
    thrown: throws.map(({ row, stride }) => `${row + 1}/${stride}`),
  };
}

async function openPond(page, lines) {
  await page.open("friends", lines);
  await page.run(() => {
    window.heard = [];
    for (const name of ["click", "dblclick"]) addEventListener(name, () => heard.push(name));
  });
}

const hear = (page, ...events) => page.until((all) => heard.join() === all, events.join());

// A touch says when it happened, so that a busy machine doesn't pull a double tap apart.
function tap(page, place, timestamp) {
  const send = (type, touchPoints) =>
    page.send("Input.dispatchTouchEvent", { type, touchPoints, timestamp });
  return Promise.all([send("touchStart", [place]), send("touchEnd", [])]);
}

async function doubleTap(page, first, second) {
  const now = Date.now() / 1000;
  await tap(page, first, now);
  await hear(page, "click");
  await tap(page, second, now + 0.3);
  await hear(page, "click", "click", "dblclick");
}

function mouse(page, type, place, clickCount) {
  return page.send("Input.dispatchMouseEvent", { type, ...place, button: "left", clickCount });
}

async function click(page, place, count) {
  await mouse(page, "mousePressed", place, count);
  await mouse(page, "mouseReleased", place, count);
}

async function doubleClick(page, first, second) {
  await click(page, first, 1);
  await click(page, second, 2);
  await hear(page, "click", "click", "dblclick");
}

async function checkComparingTwoLines(page) {
  await page.resize(390, 700, { touch: true });
  for (const [doublePress, apart, expected] of [
    [doubleTap, 0, { chosen: null, thrown: ["5/3"] }],
    [doubleClick, 0, { chosen: null, thrown: ["5/3"] }],
    [doubleTap, 15, { chosen: "6/3", thrown: [] }],
  ]) {
    await openPond(page, []);

    // The seventh column's very middle is where stride 3 gives way to stride 4.
    const { x, y } = await page.run(placeOf, 6.75, 5);
    await doublePress(page, { x, y }, { x: x + apart, y });
    assert.deepEqual(await page.run(readGame), expected);
  }
}

await withPage(async (page) => {
  await checkComparingTwoLines(page);
});
