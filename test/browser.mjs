// Serves the built site, and drives Chromium through the DevTools protocol. The scripts beside this
// share it, and it isn't run by itself.
import assert from "node:assert/strict";
import { spawn } from "node:child_process";
import { once } from "node:events";
import { existsSync, mkdtempSync, readFileSync, rmSync } from "node:fs";
import { createServer } from "node:http";
import { tmpdir } from "node:os";
import { extname, join } from "node:path";

// Gives `work` a function that opens the site in a new tab, and clears up however it ends.
export async function withBrowser(work) {
  const server = await serveSite();
  const browser = launchChromium();
  const url = `http://127.0.0.1:${server.address().port}/`;
  try {
    await work((options) => openTab(browser, url, options));
  } finally {
    server.close();
    await browser.close();
  }
}

async function serveSite() {
  const types = { ".html": "text/html", ".js": "text/javascript", ".css": "text/css" };
  const server = createServer((request, response) => {
    const file = join(process.env.SITE, request.url === "/" ? "index.html" : request.url);
    if (!existsSync(file)) return response.writeHead(404).end();
    response.setHeader("content-type", types[extname(file)] ?? "text/plain");
    response.end(readFileSync(file));
  });
  await once(server.listen(0, "127.0.0.1"), "listening");
  return server;
}

function launchChromium() {
  const profile = mkdtempSync(join(tmpdir(), "kennel-"));
  const chromium = spawn(
    process.env.CHROME ?? process.env.CHROME_PATH ?? "chromium",
    ["--headless", "--no-sandbox", "--remote-debugging-pipe", `--user-data-dir=${profile}`],
    { stdio: ["ignore", "ignore", "pipe", "pipe", "pipe"] },
  );

  // Chromium's helpers share its standard error, so this waits until none can write to the profile.
  chromium.stderr.resume();
  const closed = once(chromium, "close");

  // The DevTools protocol ends each message with a zero byte.
  let [unread, lastId] = ["", 0];
  chromium.stdio[4].setEncoding("utf8").on("data", (text) => {
    const messages = (unread + text).split("\0");
    unread = messages.pop();
    for (const message of messages.map((json) => JSON.parse(json))) {
      chromium.emit(message.method ?? `reply ${message.id}`, message);
    }
  });

  async function hear(name) {
    const [message] = await once(chromium, name, { signal: AbortSignal.timeout(50_000) });
    return message;
  }

  async function send(method, params = {}, sessionId) {
    chromium.stdio[3].write(`${JSON.stringify({ id: ++lastId, method, params, sessionId })}\0`);
    const { result, error } = await hear(`reply ${lastId}`);
    assert.equal(error, undefined);
    return result;
  }

  async function close() {
    chromium.kill();
    await closed;
    rmSync(profile, { recursive: true, force: true, maxRetries: 10 });
  }

  return { hear, send, close };
}

// Each tab has storage of its own, and so a new kennel. `beforeLoad` is a function and its
// arguments, to run in the page ahead of the page's own code.
async function openTab(browser, url, { beforeLoad } = {}) {
  const { browserContextId } = await browser.send("Target.createBrowserContext");
  const blank = { url: "about:blank", browserContextId };
  const { targetId } = await browser.send("Target.createTarget", blank);
  const { sessionId } = await browser.send("Target.attachToTarget", { targetId, flatten: true });
  const send = (method, params) => browser.send(method, params, sessionId);

  // Runs a function in the page, where it can see only its arguments, and returns its result.
  async function inPage(...call) {
    const request = { expression: sourceOf(...call), awaitPromise: true, returnByValue: true };
    const reply = await send("Runtime.evaluate", request);
    assert.equal(reply.exceptionDetails, undefined);
    return reply.result.value;
  }

  await send("Page.enable");
  if (beforeLoad) {
    await send("Page.addScriptToEvaluateOnNewDocument", { source: sourceOf(...beforeLoad) });
  }

  await Promise.all([browser.hear("Page.loadEventFired"), send("Page.navigate", { url })]);
  return { send, inPage };
}

const sourceOf = (work, ...values) => `(${work})(...${JSON.stringify(values)})`;
