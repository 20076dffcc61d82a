#!/usr/bin/env node
// In a high-contrast theme, the growth charts and the chosen dogs' names can still be read. A page
// test can't force colours, so this reads the pixels of the built site in Chromium.
import assert from "node:assert/strict";
import { withBrowser } from "./browser.mjs";

// This runs in the page. It says how each match looks in the screenshot, whatever its styles are.
// Those that are scrolled out of a row are left out.
async function readPixels(png, selector) {
  const bytes = Uint8Array.from(atob(png), (letter) => letter.charCodeAt(0));
  const image = await createImageBitmap(new Blob([bytes]));
  const canvas = new OffscreenCanvas(image.width, image.height);
  const context = canvas.getContext("2d", { willReadFrequently: true });
  context.drawImage(image, 0, 0);

  const linear = (byte) => (byte < 11 ? byte / 3295 : ((byte / 255 + 0.055) / 1.055) ** 2.4);
  const contrast = (a, b) => (Math.max(a, b) + 0.05) / (Math.min(a, b) + 0.05);
  const luminances = (...box) => {
    const { data } = context.getImageData(...box.map((px) => Math.round(px * devicePixelRatio)));
    return Array.from({ length: data.length / 4 }, (_, at) => {
      const [red, green, blue] = [...data.subarray(4 * at, 4 * at + 3)].map(linear);
      return 0.2126 * red + 0.7152 * green + 0.0722 * blue;
    });
  };
  const [paper] = luminances(0, 0, 1, 1);
  const inked = (...box) => {
    const pixels = luminances(...box);
    return pixels.filter((pixel) => contrast(pixel, paper) >= 3).length / pixels.length;
  };

  const isInWindow = (element) => {
    const { left, right } = element.getBoundingClientRect();
    return left >= 12 && right <= innerWidth - 12;
  };
  return [...document.querySelectorAll(selector)].filter(isInWindow).map((element) => {
    const { x, y, width, height } = element.getBoundingClientRect();
    const inset = height > 10 ? 3 : 1.5;
    const filled = inked(x + inset, y + inset, width - 2 * inset, height - 2 * inset);
    const hasEdge = inked(x + 3, y - 0.5, width - 6, 2) > 0.3;
    const pixels = luminances(x + inset, y + inset, width - 2 * inset, height - 2 * inset);
    pixels.sort((a, b) => a - b);
    return {
      text: element.textContent,
      classes: element.className,
      outlook: filled > 0.95 ? "growing" : filled > 0.1 ? "maybe" : hasEdge ? "resting" : "blank",
      isRinged: height > 10 && inked(x + 3, y - 1.5, width - 6, 1) > 0.5,
      isLegible: contrast(pixels[0], pixels.at(-1)) >= 4.5,
    };
  });
}

// This runs in the page too.
async function clickOn(label) {
  const isIt = (control) => (control.ariaLabel ?? control.textContent).trim() === label;
  const find = () => [...document.querySelectorAll("button, [role=tab]")].find(isIt);
  while (!find()) await new Promise(requestAnimationFrame);
  find().click();
  for (const _ of [1, 2]) await new Promise(requestAnimationFrame);
}

function forceColours(tab, theme) {
  const features = Object.entries({
    "forced-colors": "active",
    "prefers-color-scheme": theme,
    "prefers-reduced-motion": "reduce",
  }).map(([name, value]) => ({ name, value }));
  return tab.send("Emulation.setEmulatedMedia", { features });
}

async function checkNewKennel(tab) {
  await resize(tab, 1280);
  let read = await look(tab, "Kennel", "Pip");
  const back = await read(".bar-back span");
  assert.equal(sketch(back), "..?##??.....");
  assert.deepEqual(back.map((month) => month.isRinged), [true, ...Array(11).fill(false)]);
  const legend = await read(".legend i");
  assert.equal(sketch(legend), "#?.");
  assert.deepEqual(legend.map((mark) => mark.isRinged), [false, false, true]);

  read = await look(tab, "Pairing");
  const legs = await read(".bar-legs span");
  assert.deepEqual(sketch(legs).match(/.{12}/g), [
    "...####.....", // Spindle
    "#####.......", // Duchess
    "...##.......", // Bolster
    "....########", // Marigold
    "...?###?????", // Their puppies
  ]);
  const names = (await read("[aria-pressed=true].tile b")).filter((name) => name.isLegible);
  assert.deepEqual(names.map((name) => name.text), ["Spindle", "Marigold"]);
}

// Every square on every screen looks like what it stands for, and whatever is chosen can be read.
async function checkEveryScreen(tab) {
  for (const screen of ["Kennel", "Pairing", "Town", "Family record"]) {
    const read = await look(tab, screen);
    const months = await read("[class*=month-]");
    assert.equal(months.length > 0, screen !== "Town");
    for (const { classes, outlook, isRinged } of months) {
      assert.equal(outlook, classes.match(/month-(\w+)/)[1], `a square in ${screen}`);
      assert.equal(isRinged, /\bnow\b/.test(classes), `this month's mark in ${screen}`);
    }

    const words = await read("[aria-pressed=true] :is(b, small, .name), .initials .now");
    assert.ok(words.length > 0 || screen === "Family record");
    assert.deepEqual(words.filter((word) => !word.isLegible), [], `words in ${screen}`);
  }
}

const signs = { growing: "#", maybe: "?", resting: ".", blank: " " };
const sketch = (months) => months.map((month) => signs[month.outlook]).join("");

function resize(tab, width) {
  const metrics = { width, height: 2000, deviceScaleFactor: 2, mobile: true };
  return tab.send("Emulation.setDeviceMetricsOverride", metrics);
}

// Presses these controls, takes a screenshot, and returns a way to read it.
async function look(tab, ...labels) {
  for (const label of labels) await tab.inPage(clickOn, label);
  const { data } = await tab.send("Page.captureScreenshot");
  return (selector) => tab.inPage(readPixels, data, selector);
}

await withBrowser(async (openTab) => {
  for (const theme of ["light", "dark"]) {
    const tab = await openTab();
    await forceColours(tab, theme);
    await checkNewKennel(tab);
    await checkEveryScreen(tab);

    // This month's mark moves onto other squares, and the grown puppies' bars are left open.
    for (const [months, width] of [[4, 320], [8, 1280]]) {
      await resize(tab, width);
      await look(tab, ...Array(months).fill("Next month"));
      await checkEveryScreen(tab);
    }

    console.log(`The ${theme} theme can be read.`);
  }
});
