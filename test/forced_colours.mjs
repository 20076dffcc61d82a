#!/usr/bin/env node
// In a high-contrast theme, the growth charts and the chosen dogs' names can still be read. A page
// test can't force colours, so this reads the pixels of the built site in Chromium.
import assert from "node:assert/strict";
import { spawn } from "node:child_process";
import { once } from "node:events";
import { existsSync, mkdtempSync, readFileSync, rmSync } from "node:fs";
import { createServer } from "node:http";
import { tmpdir } from "node:os";
import { extname, join } from "node:path";

// This runs in the page. It says how each match looks in the screenshot, whatever its styles are.
// Those that are scrolled out of a row are left out.
async function readPixels(png, selector) {
  const bytes = Uint8Array.from(atob(png), (letter) => letter.charCodeAt(0));
  const image = await createImageBitmap(new Blob([bytes]));
  const canvas = new OffscreenCanvas(image.width, image.height);
  const context = canvas.getContext("2d", { willReadFrequently: true });
  context.drawImage(image, 0, 0);

  const linear = (byte) => (byte < 11 ? byte / 3295 : ((byte / 255 + 0.055) / 1.055) ** 2.4);
  const contrast = (a, b) => (Math.max(a, b) + 0.05) / (Math.min(a, b) + 0.05);
  const luminances = (...box) => {
    const { data } = context.getImageData(...box.map((px) => Math.round(px * devicePixelRatio)));
    return Array.from({ length: data.length / 4 }, (_, at) => {
      const [red, green, blue] = [...data.subarray(4 * at, 4 * at + 3)].map(linear);
      return 0.2126 * red + 0.7152 * green + 0.0722 * blue;
    });
  };
  const [paper] = luminances(0, 0, 1, 1);
  const inked = (...box) => {
    const pixels = luminances(...box);
    return pixels.filter((pixel) => contrast(pixel, paper) >= 3).length / pixels.length;
  };

  const isInWindow = (element) => {
    const { left, right } = element.getBoundingClientRect();
    return left >= 12 && right <= innerWidth - 12;
  };
  return [...document.querySelectorAll(selector)].filter(isInWindow).map((element) => {
    const { x, y, width, height } = element.getBoundingClientRect();
    const inset = height > 10 ? 3 : 1.5;
    const filled = inked(x + inset, y + inset, width - 2 * inset, height - 2 * inset);
    const hasEdge = inked(x + 3, y - 0.5, width - 6, 2) > 0.3;
    const pixels = luminances(x + inset, y + inset, width - 2 * inset, height - 2 * inset);
    pixels.sort((a, b) => a - b);
    return {
      text: element.textContent,
      classes: element.className,
      outlook: filled > 0.95 ? "growing" : filled > 0.1 ? "maybe" : hasEdge ? "resting" : "blank",
      isRinged: height > 10 && inked(x + 3, y - 1.5, width - 6, 1) > 0.5,
      isLegible: contrast(pixels[0], pixels.at(-1)) >= 4.5,
    };
  });
}

// This runs in the page too.
async function clickOn(label) {
  const isIt = (control) => (control.ariaLabel ?? control.textContent).trim() === label;
  const find = () => [...document.querySelectorAll("button, [role=tab]")].find(isIt);
  while (!find()) await new Promise(requestAnimationFrame);
  find().click();
  for (const _ of [1, 2]) await new Promise(requestAnimationFrame);
}

function forceColours(theme) {
  const features = Object.entries({
    "forced-colors": "active",
    "prefers-color-scheme": theme,
    "prefers-reduced-motion": "reduce",
  }).map(([name, value]) => ({ name, value }));
  return send("Emulation.setEmulatedMedia", { features });
}

async function checkNewKennel() {
  await resize(1280);
  let read = await look("Kennel", "Pip");
  const back = await read(".bar-back span");
  assert.equal(sketch(back), "..?##??.....");
  assert.deepEqual(back.map((month) => month.isRinged), [true, ...Array(11).fill(false)]);
  const legend = await read(".legend i");
  assert.equal(sketch(legend), "#?.");
  assert.deepEqual(legend.map((mark) => mark.isRinged), [false, false, true]);

  read = await look("Pairing");
  const legs = await read(".bar-legs span");
  assert.deepEqual(sketch(legs).match(/.{12}/g), [
    "...####.....", // Spindle
    "#####.......", // Duchess
    "...##.......", // Bolster
    "....########", // Marigold
    "...?###?????", // Their puppies
  ]);
  const names = (await read("[aria-pressed=true].tile b")).filter((name) => name.isLegible);
  assert.deepEqual(names.map((name) => name.text), ["Spindle", "Marigold"]);
}

// Every square on every screen looks like what it stands for, and whatever is chosen can be read.
async function checkEveryScreen() {
  for (const screen of ["Kennel", "Pairing", "Town", "Family record"]) {
    const read = await look(screen);
    const months = await read("[class*=month-]");
    assert.equal(months.length > 0, screen !== "Town");
    for (const { classes, outlook, isRinged } of months) {
      assert.equal(outlook, classes.match(/month-(\w+)/)[1], `a square in ${screen}`);
      assert.equal(isRinged, /\bnow\b/.test(classes), `this month's mark in ${screen}`);
    }

    const words = await read("[aria-pressed=true] :is(b, small, .name), .initials .now");
    assert.ok(words.length > 0 || screen === "Family record");
    assert.deepEqual(words.filter((word) => !word.isLegible), [], `words in ${screen}`);
  }
}

const signs = { growing: "#", maybe: "?", resting: ".", blank: " " };
const sketch = (months) => months.map((month) => signs[month.outlook]).join("");
const resize = (width) =>
  send("Emulation.setDeviceMetricsOverride", { width, height: 2000, deviceScaleFactor: 2, mobile: true });

// Presses these controls, takes a screenshot, and returns a way to read it.
async function look(...labels) {
  for (const label of labels) await inPage(clickOn, label);
  const { data } = await send("Page.captureScreenshot");
  return (selector) => inPage(readPixels, data, selector);
}

async function inPage(work, ...values) {
  const expression = `(${work})(...${JSON.stringify(values)})`;
  const reply = await send("Runtime.evaluate", { expression, awaitPromise: true, returnByValue: true });
  assert.equal(reply.exceptionDetails, undefined);
  return reply.result.value;
}

const types = { ".html": "text/html", ".js": "text/javascript", ".css": "text/css" };
const server = createServer((request, response) => {
  const file = join(process.env.SITE, request.url === "/" ? "index.html" : request.url);
  if (!existsSync(file)) return response.writeHead(404).end();
  response.setHeader("content-type", types[extname(file)] ?? "text/plain");
  response.end(readFileSync(file));
});
await once(server.listen(0, "127.0.0.1"), "listening");

const profile = mkdtempSync(join(tmpdir(), "kennel-"));
const browser = spawn(
  process.env.CHROME ?? process.env.CHROME_PATH ?? "chromium",
  ["--headless", "--no-sandbox", "--remote-debugging-pipe", `--user-data-dir=${profile}`],
  { stdio: ["ignore", "ignore", "pipe", "pipe", "pipe"] },
);

// Chromium's helpers share its standard error, so this waits until none can write to the profile.
browser.stderr.resume();
const closed = once(browser, "close");

// The DevTools protocol ends each message with a zero byte.
let [unread, lastId, sessionId] = ["", 0, undefined];
browser.stdio[4].setEncoding("utf8").on("data", (text) => {
  const messages = (unread + text).split("\0");
  unread = messages.pop();
  for (const message of messages.map((json) => JSON.parse(json))) {
    browser.emit(message.method ?? `reply ${message.id}`, message);
  }
});
const hear = async (name) => (await once(browser, name, { signal: AbortSignal.timeout(50_000) }))[0];

async function send(method, params = {}) {
  browser.stdio[3].write(`${JSON.stringify({ id: ++lastId, method, params, sessionId })}\0`);
  const { result, error } = await hear(`reply ${lastId}`);
  assert.equal(error, undefined);
  return result;
}

// Each tab has storage of its own, and so a new kennel.
async function openTab() {
  sessionId = undefined;
  const { browserContextId } = await send("Target.createBrowserContext");
  const { targetId } = await send("Target.createTarget", { url: "about:blank", browserContextId });
  ({ sessionId } = await send("Target.attachToTarget", { targetId, flatten: true }));
  await send("Page.enable");
  const url = `http://127.0.0.1:${server.address().port}/`;
  await Promise.all([hear("Page.loadEventFired"), send("Page.navigate", { url })]);
}

try {
  for (const theme of ["light", "dark"]) {
    await openTab();
    await forceColours(theme);
    await checkNewKennel();
    await checkEveryScreen();

    // This month's mark moves onto other squares, and the grown puppies' bars are left open.
    for (const [months, width] of [[4, 320], [8, 1280]]) {
      await resize(width);
      await look(...Array(months).fill("Next month"));
      await checkEveryScreen();
    }

    console.log(`The ${theme} theme can be read.`);
  }
} finally {
  browser.kill();
  await closed;
  server.close();
  rmSync(profile, { recursive: true, force: true, maxRetries: 10 });
}
