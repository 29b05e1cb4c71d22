#!/usr/bin/env node
// Times the par in the built site, since a page test has no real clock and no real worker.
import { finish, network, openFreePlay } from "./support/chromium.mjs";

const cases = [
  // The daily games of 2 June and 14 August 2027.
  { seed: 20971, turn: 3, par: 136 },
  { seed: 21044, turn: 3, par: 78 },
  // The slowest of 4.5 million deals.
  { seed: 1000955119, turn: 1, par: 136 },
  // The network stops answering once the page has loaded.
  { seed: 21044, turn: 3, par: 78, stalls: true },
];

// Returns how many milliseconds the par took, and what the page said.
async function timePar({ seed, turn, stalls = false }) {
  // Each turn plays one slot until it trips, and a game ignores the steps that it doesn't allow.
  const toTheEnd = [...Array(16).fill({ jump: { slot: 0, side: "left" } }), "next_turn"];
  network.isStalled = false;
  const tab = await openFreePlay({ free: { seed, steps: [toTheEnd, toTheEnd, toTheEnd].flat() } });

  const button = `[aria-label="Look back at turn ${turn}"]`;
  await tab.waitFor(button);
  network.isStalled = stalls;
  const start = performance.now();
  await tab.click(button);
  await tab.waitFor(".how");
  const took = Math.round(performance.now() - start);
  const said = await tab.run(`document.querySelector(".par").textContent`);
  await tab.close();
  return { took, said };
}

let hasFailed = false;
for (const deal of cases) {
  const { took, said } = await timePar(deal);
  console.log(`${JSON.stringify(deal)}: ${took} ms, "${said}"`);
  hasFailed ||= took > 2000 || !said.endsWith(` could score ${deal.par}.`);
}

finish(hasFailed);
