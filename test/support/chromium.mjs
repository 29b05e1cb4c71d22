// Serves the built site and opens it in Chromium, for what a page test can't set up or see.
import { spawn, spawnSync } from "node:child_process";
import fs from "node:fs";
import http from "node:http";
import os from "node:os";
import path from "node:path";
import { setTimeout as sleep } from "node:timers/promises";

const { SITE, SKIP_FILE, CHROME_PATH, CHROME } = process.env;
const chromium = [CHROME_PATH, CHROME, "chromium", "chromium-browser", "google-chrome"].find(
  (name) => name && spawnSync(name, ["--version"]).status === 0,
);
if (!chromium) {
  fs.writeFileSync(SKIP_FILE, "Chromium wasn't found");
  process.exit(0);
}

export const network = { isStalled: false };
const types = {
  ".html": "text/html",
  ".css": "text/css",
  ".js": "text/javascript",
  ".wasm": "application/wasm",
};
const server = http.createServer((request, response) => {
  if (network.isStalled) return;
  const file = path.join(SITE, request.url === "/" ? "index.html" : request.url);
  if (!fs.existsSync(file)) return response.writeHead(404).end();
  const type = types[path.extname(file)] ?? "image/svg+xml";
  response.writeHead(200, { "content-type": type, "cache-control": "no-store" });
  response.end(fs.readFileSync(file));
});
await new Promise((resolve) => server.listen(0, "127.0.0.1", resolve));

const profile = fs.mkdtempSync(path.join(os.tmpdir(), "ropes-"));
const flags = ["--headless", "--no-sandbox", "--remote-debugging-pipe", `--user-data-dir=${profile}`];
const browser = spawn(chromium, flags, { stdio: ["ignore", "ignore", "ignore", "pipe", "pipe"] });
process.on("exit", () => browser.kill());
setTimeout(() => process.exit(1), 120_000).unref();

// Each message on Chromium's pipe is JSON that ends with a zero.
const waiting = [];
let unread = "";
browser.stdio[4].setEncoding("utf8").on("data", (chunk) => {
  const messages = (unread + chunk).split("\0");
  unread = messages.pop();
  for (const reply of messages.map((text) => JSON.parse(text))) waiting[reply.id]?.(reply.result);
});

function send(method, params, sessionId) {
  return new Promise((resolve) => {
    const id = waiting.push(resolve) - 1;
    browser.stdio[3].write(JSON.stringify({ id, method, params, sessionId }) + "\0");
  });
}

// Opens free play with this as the saved progress. `settings` has the commands that set up the tab.
export async function openFreePlay(progress, settings = {}) {
  const { targetId } = await send("Target.createTarget", { url: "about:blank" });
  const { sessionId } = await send("Target.attachToTarget", { targetId, flatten: true });
  const tab = {
    send: (method, params) => send(method, params, sessionId),
    async run(expression) {
      const reply = await tab.send("Runtime.evaluate", { expression, returnByValue: true });
      if (reply?.exceptionDetails) throw new Error(`${expression}: ${reply.result.description}`);
      return reply?.result.value;
    },
    async waitFor(selector) {
      while (!(await tab.run(`document.querySelector('${selector}') !== null`))) await sleep(10);
    },
    async click(selector) {
      await tab.waitFor(selector);
      await tab.run(`document.querySelector('${selector}').click()`);
    },
    close: () => send("Target.closeTarget", { targetId }),
  };

  const source = `localStorage.setItem("progress", ${JSON.stringify(JSON.stringify(progress))})`;
  await tab.send("Page.enable");
  await tab.send("Page.addScriptToEvaluateOnNewDocument", { source });
  for (const [method, params] of Object.entries(settings)) await tab.send(method, params);
  await tab.send("Page.navigate", { url: `http://127.0.0.1:${server.address().port}/` });
  await tab.click("[role=tab]:last-of-type");
  await tab.waitFor(".pick");
  return tab;
}

export function finish(hasFailed) {
  browser.on("exit", () => {
    fs.rmSync(profile, { recursive: true, force: true, maxRetries: 10 });
    process.exit(hasFailed ? 1 : 0);
  });
  send("Browser.close");
}
