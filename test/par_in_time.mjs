#!/usr/bin/env node
// Times the par in the built site, since a page test has no real clock and no real worker.
import { spawn, spawnSync } from "node:child_process";
import fs from "node:fs";
import http from "node:http";
import os from "node:os";
import path from "node:path";
import { setTimeout as sleep } from "node:timers/promises";

const cases = [
  // The daily games of 2 June and 14 August 2027.
  { seed: 20971, turn: 3, par: 136 },
  { seed: 21044, turn: 3, par: 78 },
  // The slowest of 4.5 million deals.
  { seed: 1000955119, turn: 1, par: 136 },
  // The network stops answering once the page has loaded.
  { seed: 21044, turn: 3, par: 78, stalls: true },
];

const { SITE, SKIP_FILE, CHROME_PATH, CHROME } = process.env;
const chromium = [CHROME_PATH, CHROME, "chromium", "chromium-browser", "google-chrome"].find(
  (name) => name && spawnSync(name, ["--version"]).status === 0,
);
if (!chromium) {
  fs.writeFileSync(SKIP_FILE, "Chromium wasn't found");
  process.exit(0);
}

const types = { ".html": "text/html", ".js": "text/javascript", ".wasm": "application/wasm" };
let isStalled = false;
const server = http.createServer((request, response) => {
  if (isStalled) return;
  const file = path.join(SITE, request.url === "/" ? "index.html" : request.url);
  if (!fs.existsSync(file)) return response.writeHead(404).end();
  const type = types[path.extname(file)] ?? "image/svg+xml";
  response.writeHead(200, { "content-type": type, "cache-control": "no-store" });
  response.end(fs.readFileSync(file));
});
await new Promise((resolve) => server.listen(0, "127.0.0.1", resolve));

const profile = fs.mkdtempSync(path.join(os.tmpdir(), "par-"));
const flags = ["--headless", "--no-sandbox", "--remote-debugging-pipe", `--user-data-dir=${profile}`];
const browser = spawn(chromium, flags, { stdio: ["ignore", "ignore", "ignore", "pipe", "pipe"] });
process.on("exit", () => browser.kill());
setTimeout(() => process.exit(1), 120_000).unref();

// Each message on Chromium's pipe is JSON that ends with a zero.
const waiting = [];
let unread = "";
browser.stdio[4].on("data", (chunk) => {
  const messages = (unread + chunk).split("\0");
  unread = messages.pop();
  for (const reply of messages.map((text) => JSON.parse(text))) waiting[reply.id]?.(reply.result);
});

function send(method, params, sessionId) {
  return new Promise((resolve) => {
    const id = waiting.push(resolve) - 1;
    browser.stdio[3].write(JSON.stringify({ id, method, params, sessionId }) + "\0");
  });
}

// Returns how many milliseconds the par took, and what the page said.
async function timePar({ seed, turn, stalls = false }) {
  const { targetId } = await send("Target.createTarget", { url: "about:blank" });
  const { sessionId } = await send("Target.attachToTarget", { targetId, flatten: true });
  const run = async (expression) =>
    (await send("Runtime.evaluate", { expression }, sessionId))?.result.value;
  const waitFor = async (selector) => {
    while (!(await run(`document.querySelector('${selector}') !== null`))) await sleep(10);
  };

  // Each turn plays one slot until it trips, and a game ignores the steps that it doesn't allow.
  const toTheEnd = [...Array(16).fill({ jump: { slot: 0, side: "left" } }), "next_turn"];
  const progress = JSON.stringify({ free: { seed, steps: [toTheEnd, toTheEnd, toTheEnd].flat() } });
  const source = `localStorage.setItem("progress", ${JSON.stringify(progress)})`;
  await send("Page.enable", {}, sessionId);
  await send("Page.addScriptToEvaluateOnNewDocument", { source }, sessionId);
  isStalled = false;
  await send("Page.navigate", { url: `http://127.0.0.1:${server.address().port}/` }, sessionId);
  await waitFor("[role=tab]");
  await run(`document.querySelectorAll("[role=tab]")[1].click()`);

  const button = `[aria-label="Look back at turn ${turn}"]`;
  await waitFor(button);
  isStalled = stalls;
  const start = performance.now();
  await run(`document.querySelector('${button}').click()`);
  await waitFor(".how");
  const took = Math.round(performance.now() - start);
  const said = await run(`document.querySelector(".par").textContent`);
  await send("Target.closeTarget", { targetId });
  return { took, said };
}

let hasFailed = false;
for (const deal of cases) {
  const { took, said } = await timePar(deal);
  console.log(`${JSON.stringify(deal)}: ${took} ms, "${said}"`);
  hasFailed ||= took > 2000 || !said.endsWith(` could score ${deal.par}.`);
}

browser.on("exit", () => {
  fs.rmSync(profile, { recursive: true, force: true, maxRetries: 10 });
  process.exit(hasFailed ? 1 : 0);
});
send("Browser.close");
