#!/usr/bin/env node
// Looks at each screen on upright phones with larger text, which a page test can't set.
import { finish } from "./support/chromium.mjs";
import { visitScreens } from "./support/screens.mjs";

// Each is a width and a text size.
const phones = [[320, 24], [360, 24], [412, 24], [320, 20]];

// This runs in the page.
function faults() {
  const parts = "button, input, .scorecard, .queued, .counter, .advice, .result, dialog, dialog p";
  return [...document.querySelectorAll(parts)]
    .filter((part) => {
      const box = part.getBoundingClientRect();
      return box.left < 0 || box.right > document.documentElement.clientWidth;
    })
    .map((part) => `"${part.textContent.slice(0, 30)}" is off the screen`);
}

let hasFailed = false;
await visitScreens(async (tab, screen) => {
  for (const [width, size] of phones) {
    const metrics = { width, height: 640, deviceScaleFactor: 1, mobile: true };
    await tab.send("Emulation.setDeviceMetricsOverride", metrics);
    await tab.send("Page.setFontSizes", { fontSizes: { standard: size } });
    const found = await tab.run(`(${faults})()`);
    if (found.length > 0) console.log(`${screen}, ${width} wide at size ${size}: ${found.join("; ")}`);
    hasFailed ||= found.length > 0;
  }
});

finish(hasFailed);
