// Takes a tab to each screen of the game in turn.
import { openFreePlay } from "./chromium.mjs";

const button = (tab, label) =>
  tab.run(`[...document.querySelectorAll("button")]
    .findLast((it) => (it.ariaLabel ?? it.textContent).startsWith(${JSON.stringify(label)})).click()`);

// "4>" gives a 4 to Moe, and "<13" gives a 13 to Dot.
async function play(tab, moves) {
  for (const move of moves.split(" ")) {
    await tab.click(`.hand [aria-label^="${move.replace(/[<>]/, "")},"]`);
    await tab.click(move.startsWith("<") ? ".give.left:enabled" : ".give.right:enabled");
  }
}

// Calls `look(tab, name)` at each one.
export async function visitScreens(look) {
  const settings = {
    "Emulation.setTouchEmulationEnabled": { enabled: true },
    "Emulation.setEmulatedMedia": { features: [{ name: "prefers-reduced-motion", value: "reduce" }] },
  };

  let tab = await openFreePlay({ free: { seed: 2_000_999_999 } }, settings);
  await look(tab, "the longest number");
  await button(tab, "Game 999999");
  await button(tab, "Deal");
  await look(tab, "the number's box");
  await button(tab, "Cancel");
  await button(tab, "Hint");
  await look(tab, "a hint");
  await button(tab, "New game");
  await tab.waitFor("dialog");
  await look(tab, "giving up");
  await button(tab, "Keep playing");
  await button(tab, "How to play");
  await look(tab, "how to play");
  await tab.close();

  // This seed deals the daily game of 1 March 2027, whose cards are in site/src/helpers.tests.
  const learned = [["goat", 4], ["hen", 2]];
  tab = await openFreePlay({ free: { seed: 20878, origin: "picked" }, best: 408, learned }, settings);
  await play(tab, "4> 12> 17> 5> 15> 3> 3> <13");
  await button(tab, "Hint");
  await look(tab, "a hint's warning");
  await tab.click(".hand button:last-child");
  await look(tab, "a card that's picked up");
  await play(tab, "14> 6> 14> 8>");
  await button(tab, "Step out");
  await look(tab, "a turn's result");
  await button(tab, "Next turn");
  await play(tab, "10> 2> 4>");
  await look(tab, "no card that fits");
  await button(tab, "Take the tumble");
  await look(tab, "a trip");
  await button(tab, "Next turn");
  await play(tab, "13>");
  await button(tab, "Take the tumble");
  await look(tab, "the final screen");
  await button(tab, "Rhyme book");
  await look(tab, "the rhyme book");
  for (const turn of [2, 1]) {
    await button(tab, "Close");
    await button(tab, `Look back at turn ${turn}`);
    await tab.click(".look-back summary");
    await look(tab, `the look back at turn ${turn}`);
  }

  await button(tab, "Try from here");
  await button(tab, "Hint");
  await look(tab, "a practice");
  await button(tab, "Step out");
  await look(tab, "a practice's result");
  await button(tab, "Back to the game");
  await button(tab, "Copy result");
  await tab.waitFor(".toast");
  await look(tab, "a toast");
  await tab.close();
}
