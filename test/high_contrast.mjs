#!/usr/bin/env node
// With forced colors, dark or light, the page can be read and its stones can be counted. A browser
// has the last word on those colors, so this looks at a screenshot's pixels.
import assert from "node:assert/strict";
import { withPage } from "./support/page.mjs";

// Gives the page functions that read the screenshot.
async function keepScreenshot(base64) {
  const bytes = Uint8Array.from(atob(base64), (character) => character.charCodeAt(0));
  const image = await createImageBitmap(new Blob([bytes]));
  const pen = new OffscreenCanvas(image.width, image.height).getContext("2d");
  pen.drawImage(image, 0, 0);

  function luminance(color) {
    const linear = (part) => (part <= 0.04045 ? part / 12.92 : ((part + 0.055) / 1.055) ** 2.4);
    const [red, green, blue] = color.map((part) => linear(part / 255));
    return 0.2126 * red + 0.7152 * green + 0.0722 * blue;
  }

  window.contrast = (...colors) => {
    const [low, high] = colors.map(luminance).sort((a, b) => a - b);
    return (high + 0.05) / (low + 0.05);
  };

  window.pixelsIn = ({ x, y, width, height }) => {
    const { data } = pen.getImageData(x, y, width, height);
    return Array.from({ length: data.length / 4 }, (_, i) => [...data.slice(4 * i, 4 * i + 3)]);
  };

  window.backgroundOf = (box) => {
    const alike = Object.values(Object.groupBy(pixelsIn(box), String));
    return alike.reduce((most, next) => (next.length > most.length ? next : most))[0];
  };
}

async function look(page) {
  await page.run(() => document.getAnimations().forEach((animation) => animation.finish()));
  const { data } = await page.send("Page.captureScreenshot");
  await page.run(keepScreenshot, data);
}

// The words in these elements that have a contrast of under 4.5 to 1 with what's behind them.
function faintWords(selector) {
  const words = (element) => [...element.childNodes].filter((node) => node.data?.trim());
  return [...document.querySelectorAll(selector)].flatMap((element) => words(element).flatMap((text) => {
    const range = new Range();
    range.selectNodeContents(text);
    const ink = getComputedStyle(element).color.match(/[\d.]+/g).slice(0, 3).map(Number);
    return contrast(ink, backgroundOf(range.getBoundingClientRect())) < 4.5 ? [text.data] : [];
  }));
}

// The buttons among these that stand out from the last one, which isn't chosen.
function standingOut(selector) {
  const buttons = [...document.querySelectorAll(selector)];
  const colors = buttons.map((button) => backgroundOf(button.getBoundingClientRect()));
  return buttons
    .filter((_, i) => contrast(colors[i], colors.at(-1)) >= 3)
    .map((button) => button.textContent);
}

// Counts the separate marks along the middle of each side's row of stones.
function countStones() {
  return [...document.querySelectorAll(".stones")].map((stones) => {
    const { x, y, width, height } = stones.getBoundingClientRect();
    const line = pixelsIn({ x: x - 1, y: y + height / 2, width: width + 2, height: 1 });
    const marked = line.map((color) => contrast(color, line[0]) >= 3);
    return marked.filter((isMarked, i) => isMarked && !marked[i - 1]).length;
  });
}

async function choosePlan(page) {
  await page.open("friends", [[7, 3], [9, 3], [1, 3]]);
  for (const label of ["Pick B3", "2/4"]) await page.press(label);
}

async function checkPlansAndStones(page, theme) {
  await page.resize(1280, 800, { touch: false });
  await choosePlan(page);
  await look(page);
  const seen = {
    faint: await page.run(faintWords, ".plan *"),
    chosen: await page.run(standingOut, ".plan"),
    stones: await page.run(countStones),
  };
  const chosen = ["2/4 gain 6", "2/4 then 7/5 turn 9, gain 12"];
  assert.deepEqual(seen, { faint: [], chosen, stones: [8, 9] }, theme);
}

await withPage(async (page) => {
  for (const theme of ["dark", "light"]) {
    const forced = { name: "forced-colors", value: "active" };
    const features = [forced, { name: "prefers-color-scheme", value: theme }];
    await page.send("Emulation.setEmulatedMedia", { features });
    await checkPlansAndStones(page, theme);
  }
});
