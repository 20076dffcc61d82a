#!/usr/bin/env node
// With 50 dogs, suggesting takes under a second. A page test's clock is simulated, so this times
// the built site in Chromium. An argument gives another number of dogs.
import { spawn } from "node:child_process";
import { once } from "node:events";
import { existsSync, mkdtempSync, readFileSync, rmSync } from "node:fs";
import { createServer } from "node:http";
import { tmpdir } from "node:os";
import { extname, join } from "node:path";
import { json } from "node:stream/consumers";

const dogCount = Number(process.argv[2] ?? 50);
const newborn = { legs: 4, back: 20, ears: 5, muzzle: 3 };
const gains = { legs: 6, back: 8, ears: 4, muzzle: 3 };
const byPart = (value) => Object.fromEntries(Object.keys(gains).map((part) => [part, value(part)]));
const listOf = (sizes) => Object.entries(sizes).map(([fixture, cm]) => ({ fixture, cm }));

// This is slower than any real family. Every dog can be a parent, few are kin, and three pairs in
// four differ in all eight genes, since each dog takes after one of four founders that share none.
function dog(id) {
  const [start, stop] = [[0, 5], [4, 12], [1, 6], [3, 11]][id % 4];
  const monthsGrown = (age) => Math.max(0, age - start);
  const bodyAt = (age) => byPart((part) => newborn[part] + gains[part] * monthsGrown(age));
  const unrelatedFounder = (id + (id % 8 < 4 ? 1 : 2)) % 4;
  const hurdles = listOf({ low_door: 999, stairs: 0, hand: 0 });
  return {
    name: `Dog ${id}`,
    parents: id < 4 ? null : { first: id - 4, second: unrelatedFounder, chosen: [] },
    genes: byPart(() => ({ start, stop })),
    looks: { coat: "honey", marking: "plain" },
    born: 0,
    history: Array.from({ length: stop + 1 }, (_, age) => bodyAt(age)),
    measured_at: stop,
    care: { diet: "regular", bed: 100, ramp: 50 },
    home: { household: { who: { newcomer: id }, hurdles, arrived: 0 }, since: 12 },
  };
}

// The mayor's list is the longest, and the only one that needs all four parts.
const mayorsList = listOf({ gap: 100, stairs: 32, jar: 36, dust: 4 });
const kennel = {
  month: dogCount + 12,
  dogs: Array.from({ length: dogCount }, (_, id) => dog(id)),
  waiting: [{ who: { resident: "mayor" }, hurdles: mayorsList, arrived: 0 }],
  newcomers_so_far: dogCount,
};

// This runs in the page.
async function timeSuggesting(save) {
  const find = async (selector) => {
    while (!document.querySelector(selector)) await new Promise((wake) => setTimeout(wake));
    return document.querySelectorAll(selector);
  };
  localStorage.setItem("kennel", JSON.stringify(save));
  (await find("[role=tab]"))[1].click();
  const [choice] = await find("#breed-for");
  const start = performance.now();
  choice.value = "mayor";
  choice.dispatchEvent(new Event("change", { bubbles: true }));
  const pairs = [...(await find(".suggestions button"))].map((button) => button.textContent);
  const ms = Math.round(performance.now() - start);
  await fetch("/", { method: "POST", body: JSON.stringify({ ms, pairs }) });
}

const types = { ".html": "text/html", ".js": "text/javascript", ".css": "text/css" };
const server = createServer(async (request, response) => {
  if (request.method === "POST") return server.emit("timed", await json(request));
  const path = request.url === "/" ? "/index.html" : request.url;
  const file = join(process.env.SITE, path);
  response.setHeader("content-type", types[extname(path)] ?? "text/plain");
  if (path === "/timer.js") return response.end(`(${timeSuggesting})(${JSON.stringify(kennel)})`);
  if (!existsSync(file)) return response.writeHead(404).end();
  const text = readFileSync(file, "utf8");
  if (path !== "/index.html") return response.end(text);
  response.end(text.replace("<head>", `<head><script src="/timer.js"></script>`));
});
await once(server.listen(0, "127.0.0.1"), "listening");

const profile = mkdtempSync(join(tmpdir(), "kennel-"));
const address = `http://127.0.0.1:${server.address().port}/`;
const browser = spawn(
  process.env.CHROME ?? process.env.CHROME_PATH ?? "chromium",
  ["--headless", "--no-sandbox", "--remote-debugging-pipe", `--user-data-dir=${profile}`, address],
  { stdio: ["ignore", "ignore", "pipe", "pipe", "pipe"] },
);

// Chromium's helpers share its standard error, so this waits until none can write to the profile.
browser.stderr.resume();
const closed = once(browser, "close");
try {
  const [{ ms, pairs }] = await once(server, "timed", { signal: AbortSignal.timeout(50_000) });
  console.log(`${dogCount} dogs took ${ms} ms: ${pairs.join(", ")}`);
  if (ms >= 1000 || pairs.length !== 3) process.exitCode = 1;
} finally {
  browser.kill();
  await closed;
  server.close();
  rmSync(profile, { recursive: true, force: true, maxRetries: 10 });
}
