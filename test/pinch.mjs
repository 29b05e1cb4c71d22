#!/usr/bin/env node
// Pinches the built site, since a page test can't see whether it zoomed.
import { setTimeout as sleep } from "node:timers/promises";
import { finish, openFreePlay } from "./support/chromium.mjs";

const phone = {
  "Emulation.setDeviceMetricsOverride": { width: 390, height: 844, deviceScaleFactor: 1, mobile: true },
  "Emulation.setTouchEmulationEnabled": { enabled: true, maxTouchPoints: 5 },
};

// Spreads two fingers sideways from the middle of an element, and returns the zoom.
async function pinch(tab, selector) {
  const box = await tab.run(`document.querySelector('${selector}').getBoundingClientRect().toJSON()`);
  const [x, y] = [box.x + box.width / 2, box.y + box.height / 2];
  const touch = (type, reach) => {
    const touchPoints = reach.map((offset, id) => ({ id, x: x + offset, y }));
    return tab.send("Input.dispatchTouchEvent", { type, touchPoints });
  };

  await touch("touchStart", [-50]);
  await touch("touchStart", [-50, 50]);
  for (let reach = 57; reach <= 120; reach += 7) await touch("touchMove", [-reach, reach]);
  await touch("touchEnd", []);
  await sleep(200);
  return tab.run("visualViewport.scale");
}

let hasFailed = false;
for (const part of [".scene", ".queues", ".hand", ".actions"]) {
  // The hand is 8, 9, 10, 16 and 17, and the 9 fits.
  const tab = await openFreePlay({ free: { seed: 2 } }, phone);
  await sleep(500);
  const zoom = await pinch(tab, part);
  const advice = await tab.run(`document.querySelector(".advice").textContent`);
  console.log(`${part}: zoomed to ${zoom.toFixed(2)}, "${advice}"`);
  hasFailed ||= zoom < 1.5 || advice !== "Pick a card between 7 and 10.";
  await tab.close();
}

finish(hasFailed);
