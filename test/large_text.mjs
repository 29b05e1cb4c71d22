#!/usr/bin/env node
// Looks at each screen on upright phones with larger text, which a page test can't set.
import { finish } from "./support/chromium.mjs";
import { visitScreens } from "./support/screens.mjs";

const widths = [320, 340, 360, 390, 412, 440, 480];
const sizes = [16, 17, 18, 20, 22, 24];

// This runs in the page. It finds the words and the boxes for itself, so that it covers any that
// are added later, and returns what's wrong and the size of each piece of text that has to grow.
function inspect() {
  // A practice's bar is meant to cover what's scrolled under it.
  scrollTo(0, 0);
  const top = [...document.querySelectorAll(".toast, :modal")].at(-1) ?? document.body;
  const around = (element) => (element ? [element, ...around(element.parentElement)] : []);
  const shows = (element) =>
    element.checkVisibility({ visibilityProperty: true }) &&
    !element.closest("svg *, .sr-only") &&
    around(element).every((outer) => getComputedStyle(outer).clipPath === "none");
  const isBox = (element) =>
    element.matches("button, input, .counter") ||
    getComputedStyle(element).backgroundColor !== "rgba(0, 0, 0, 0)";

  const faults = new Set();
  const letterSizes = [];
  const things = [];
  for (const element of [top, ...top.querySelectorAll("*")].filter(shows)) {
    const name = `<${element.localName} class="${element.getAttribute("class") ?? ""}">`;
    const style = getComputedStyle(element);
    if (style.overflowX !== "visible" && element.scrollWidth > element.clientWidth + 1) {
      faults.add(`${name} is cut off or scrolls sideways`);
    }

    // All that shows of a dialog's Close button is its icon.
    if (element.matches("button:not(.icon), input, img, svg, .queued, .order, .mini, .pips i")) {
      const box = element.getBoundingClientRect();
      things.push({ name, element, box, holders: around(element.parentElement) });
    }

    for (const text of [...element.childNodes].filter((node) => node instanceof Text)) {
      const size = parseFloat(style.fontSize);
      const isCard = element.closest(".playing-card, .queued, .mini, .example");
      if (!isCard && text.data.trim()) letterSizes.push([text.data, size]);
      for (const { 0: word, index } of text.data.matchAll(/[^\s-]+/g)) {
        const range = new Range();
        range.setStart(text, index);
        range.setEnd(text, index + word.length);
        if (range.getClientRects().length > 1) faults.add(`"${word}" is split over two lines`);

        // A line's box has room above and below its letters, which lines may share.
        const { x, y, width, height } = range.getBoundingClientRect();
        const box = new DOMRect(x, y + height / 2 - size * 0.4, width, size * 0.8);
        things.push({ name: `"${word}"`, element, box, holders: around(element), isWord: true });
      }
    }
  }

  for (const [index, { name, element, box, holders, isWord }] of things.entries()) {
    if (box.left < 0 || box.right > document.documentElement.clientWidth) {
      faults.add(`${name} is off the screen`);
    }

    // A hint's badge hangs over its card's edge, and a dialog scrolls down.
    const holder = isWord || !element.matches(".order") ? holders.find(isBox) : null;
    const room = holder?.getBoundingClientRect() ?? box;
    const spillsAcross = box.left < room.left - 1 || box.right > room.right + 1;
    const spillsDown = box.top < room.top - 1 || box.bottom > room.bottom + 1;
    if (spillsAcross || (spillsDown && !holder.matches("dialog"))) {
      faults.add(`${name} spills out of its box`);
    }

    for (const other of things.slice(0, index)) {
      if (holders.includes(other.element) && !other.isWord) continue;

      // A queue's cards are fanned out, each partly behind the one before.
      const queue = element.closest(".queue");
      if (queue && queue === other.element.closest(".queue")) continue;
      const across = Math.min(box.right, other.box.right) - Math.max(box.left, other.box.left);
      const down = Math.min(box.bottom, other.box.bottom) - Math.max(box.top, other.box.top);
      if (across > 1 && down > 1) faults.add(`${name} overlaps ${other.name}`);
    }
  }

  const page = document.documentElement;
  if (page.scrollWidth > page.clientWidth) faults.add("the page scrolls sideways");
  return { faults: [...faults], letterSizes };
}

let hasFailed = false;
await visitScreens(async (tab, screen) => {
  for (const width of widths) {
    const metrics = { width, height: 640, deviceScaleFactor: 1, mobile: true };
    await tab.send("Emulation.setDeviceMetricsOverride", metrics);
    let usual;
    for (const size of sizes) {
      await tab.send("Page.setFontSizes", { fontSizes: { standard: size } });
      const { faults, letterSizes } = await tab.run(`(${inspect})()`);
      usual ??= letterSizes;
      for (const [index, [text, letters]] of letterSizes.entries()) {
        if (size > 16 && letters <= usual[index][1]) faults.push(`"${text}" hasn't grown`);
      }

      if (faults.length === 0) continue;
      console.log(`${screen}, ${width} wide at size ${size}: ${faults.join("; ")}`);
      hasFailed = true;
    }
  }
});

finish(hasFailed);
