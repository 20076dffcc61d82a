#!/usr/bin/env node
// With 50 dogs, suggesting takes under a second. A page test's clock is simulated, so this times
// the built site in Chromium. An argument gives another number of dogs.
import assert from "node:assert/strict";
import { withBrowser } from "./browser.mjs";

const dogCount = Number(process.argv[2] ?? 50);
const newborn = { legs: 4, back: 20, ears: 5, muzzle: 3 };
const gains = { legs: 6, back: 8, ears: 4, muzzle: 3 };
const byPart = (value) => Object.fromEntries(Object.keys(gains).map((part) => [part, value(part)]));
const listOf = (sizes) => Object.entries(sizes).map(([fixture, cm]) => ({ fixture, cm }));

// This is slower than any real family. Every dog can be a parent, few are kin, and three pairs in
// four differ in all eight genes, since each dog takes after one of four founders that share none.
function dog(id) {
  const [start, stop] = [[0, 5], [4, 12], [1, 6], [3, 11]][id % 4];
  const monthsGrown = (age) => Math.max(0, age - start);
  const bodyAt = (age) => byPart((part) => newborn[part] + gains[part] * monthsGrown(age));
  const unrelatedFounder = (id + (id % 8 < 4 ? 1 : 2)) % 4;
  const hurdles = listOf({ low_door: 999, stairs: 0, hand: 0 });
  return {
    name: `Dog ${id}`,
    parents: id < 4 ? null : { first: id - 4, second: unrelatedFounder, chosen: [] },
    genes: byPart(() => ({ start, stop })),
    looks: { coat: "honey", marking: "plain" },
    born: 0,
    history: Array.from({ length: stop + 1 }, (_, age) => bodyAt(age)),
    measured_at: stop,
    care: { diet: "regular", bed: 100, ramp: 50 },
    home: { household: { who: { newcomer: id }, hurdles, arrived: 0 }, since: 12 },
  };
}

// The mayor's list is the longest, and the only one that needs all four parts.
const mayorsList = listOf({ gap: 100, stairs: 32, jar: 36, dust: 4 });
const kennel = {
  month: dogCount + 12,
  dogs: Array.from({ length: dogCount }, (_, id) => dog(id)),
  waiting: [{ who: { resident: "mayor" }, hurdles: mayorsList, arrived: 0 }],
  newcomers_so_far: dogCount,
};

// This runs in the page, before the game starts. It writes where the first version saved, since
// that's plain localStorage, and how today's :unsent area is laid out is Stet's own business. The
// game reads that older save whenever it has no newer one.
function storeEarlierSave(save) {
  localStorage.setItem("kennel", JSON.stringify(save));
}

// This runs in the page too.
async function timeSuggesting() {
  const find = async (selector) => {
    while (!document.querySelector(selector)) await new Promise((wake) => setTimeout(wake));
    return document.querySelectorAll(selector);
  };
  (await find("[role=tab]"))[1].click();
  const [choice] = await find("#breed-for");
  const start = performance.now();
  choice.value = "mayor";
  choice.dispatchEvent(new Event("change", { bubbles: true }));
  const pairs = [...(await find(".suggestions button"))].map((button) => button.textContent);
  return { ms: Math.round(performance.now() - start), pairs };
}

await withBrowser(async (openTab) => {
  const tab = await openTab({ beforeLoad: [storeEarlierSave, kennel] });
  const { ms, pairs } = await tab.inPage(timeSuggesting);
  console.log(`${dogCount} dogs took ${ms} ms: ${pairs.join(", ")}`);
  assert.ok(ms < 1000);
  assert.equal(pairs.length, 3);
});
