#!/usr/bin/env node
// With forced colors, dark or light, the page can be read and its stones can be counted. A browser
// has the last word on those colors, so this looks at a screenshot's pixels.
import assert from "node:assert/strict";
import { withPage } from "./support/page.mjs";

// Gives the page functions that read the screenshot.
async function keepScreenshot(base64) {
  const bytes = Uint8Array.from(atob(base64), (character) => character.charCodeAt(0));
  const image = await createImageBitmap(new Blob([bytes]));
  const pen = new OffscreenCanvas(image.width, image.height).getContext("2d");
  pen.drawImage(image, 0, 0);

  function luminance(color) {
    const linear = (part) => (part <= 0.04045 ? part / 12.92 : ((part + 0.055) / 1.055) ** 2.4);
    const [red, green, blue] = color.map((part) => linear(part / 255));
    return 0.2126 * red + 0.7152 * green + 0.0722 * blue;
  }

  window.contrast = (...colors) => {
    const [low, high] = colors.map(luminance).sort((a, b) => a - b);
    return (high + 0.05) / (low + 0.05);
  };

  window.pixelsIn = ({ x, y, width, height }) => {
    const { data } = pen.getImageData(x, y, width, height);
    return Array.from({ length: data.length / 4 }, (_, i) => [...data.slice(4 * i, 4 * i + 3)]);
  };

  window.backgroundOf = (box) => {
    const alike = Object.values(Object.groupBy(pixelsIn(box), String));
    return alike.reduce((most, next) => (next.length > most.length ? next : most))[0];
  };
}

async function look(page) {
  await page.run(() => document.getAnimations().forEach((animation) => animation.finish()));
  const { data } = await page.send("Page.captureScreenshot");
  await page.run(keepScreenshot, data);
}

// The words in view in these elements that have a contrast of under 4.5 to 1 with what's behind them.
function faintWords(selector) {
  function isFaint(text) {
    const range = new Range();
    range.selectNodeContents(text);
    const box = range.getBoundingClientRect(), element = text.parentElement;
    const onTop = document.elementFromPoint(box.x + box.width / 2, box.y + box.height / 2);
    const ink = getComputedStyle(element).color.match(/[\d.]+/g).slice(0, 3).map(Number);
    return onTop === element && contrast(ink, backgroundOf(box)) < 4.5;
  }

  return [...document.querySelectorAll(selector)]
    .flatMap((element) => [...element.childNodes])
    .filter((node) => node.nodeType === Node.TEXT_NODE && node.data.trim() && isFaint(node))
    .map((text) => text.data);
}

// The buttons among these that stand out from the last one, which isn't chosen.
function standingOut(selector) {
  const buttons = [...document.querySelectorAll(selector)];
  const colors = buttons.map((button) => backgroundOf(button.getBoundingClientRect()));
  return buttons
    .filter((_, i) => contrast(colors[i], colors.at(-1)) >= 3)
    .map((button) => button.textContent);
}

// Counts the separate marks along the middle of each side's row of stones.
function countStones() {
  return [...document.querySelectorAll(".stones")].map((stones) => {
    const { x, y, width, height } = stones.getBoundingClientRect();
    const line = pixelsIn({ x: x - 1, y: y + height / 2, width: width + 2, height: 1 });
    const marked = line.map((color) => contrast(color, line[0]) >= 3);
    return marked.filter((isMarked, i) => isMarked && !marked[i - 1]).length;
  });
}

async function choosePlan(page) {
  await page.open("friends", "7/3 9/3 1/3");
  for (const label of ["Pick B3", "2/4"]) await page.press(label);
}

async function checkPlansAndStones(page, theme) {
  await page.resize(1280, 800, { touch: false });
  await choosePlan(page);
  await look(page);
  const seen = {
    faint: await page.run(faintWords, ".plan *"),
    chosen: await page.run(standingOut, ".plan"),
    stones: await page.run(countStones),
  };
  const chosen = ["2/4 gain 6", "2/4 then 7/5 turn 9, gain 12"];
  assert.deepEqual(seen, { faint: [], chosen, stones: [8, 9] }, theme);
}

const screens = {
  "a chosen plan": choosePlan,
  async "a chosen reminder"(page) {
    await page.open("friends");
    for (const label of ["Pick B3", "7/4", "Throw", "Square 9", "Stride 3", "Throw", "3/3"]) {
      await page.press(label);
    }
  },
  async "a lost puzzle"(page) {
    await page.open({ puzzle: "harvest" }, "1/3");
    await page.press("Hint");
  },
  "a result": (page) => page.open({ puzzle: "harvest" }, "2/4 6/3 7/4"),
};

async function pointAt(page, selector) {
  const place = await page.run((target) => {
    const { x, y } = document.querySelector(target)?.getBoundingClientRect() ?? { x: 0, y: 0 };
    return { x: x + 10, y: y + 10 };
  }, selector);
  await page.send("Input.dispatchMouseEvent", { type: "mouseMoved", ...place });
}

// Every word but a disabled button's can be read, with the mouse on a chosen plan or not, and there
// are as many stones to see as a screen reader is told of.
async function checkEveryScreen(page, theme) {
  const faults = [];
  for (const [screen, show] of Object.entries(screens)) {
    await show(page);
    const told = await page.run(() => {
      return [...document.querySelectorAll(".stones")].map((stones) => parseInt(stones.ariaLabel));
    });

    for (const [width, height] of [[1280, 1200], [390, 700], [568, 320]]) {
      await page.resize(width, height, { touch: false });
      for (const target of [".turn", ".plan[aria-pressed=true]"]) {
        await pointAt(page, target);
        await look(page);
        const faint = await page.run(faintWords, "main :not(:disabled, :disabled *)");
        const stones = await page.run(countStones);
        if (faint.length > 0 || stones.join() !== told.join()) {
          faults.push(`${screen} at ${width} by ${height} has stones ${stones}, and faint: ${faint}`);
        }
      }
    }
  }

  assert.deepEqual(faults, [], theme);
}

await withPage(async (page) => {
  for (const theme of ["dark", "light"]) {
    const forced = { name: "forced-colors", value: "active" };
    const features = [forced, { name: "prefers-color-scheme", value: theme }];
    await page.send("Emulation.setEmulatedMedia", { features });
    await checkPlansAndStones(page, theme);
    await checkEveryScreen(page, theme);
  }
});
