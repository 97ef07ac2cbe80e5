#!/usr/bin/env node
// Nothing is printed over anything else, in any window from 320 by 256 up.
import assert from "node:assert/strict";
import { step } from "./lib/stepping.mjs";

// This runs in the page, and says what overlaps or spills.
function crowding() {
  const things = [
    "h1", "#chord", ".tools button", "aside button", "#goal", ".letters li", "#tune", ".steps li",
    ".notice", ".toast", "#ines", "#kofi", "#mei", "#otto", ".coach", ".rack button", ".ladder span",
  ];

  // A heading's box is wider than its words.
  function boxOf(element) {
    if (!element.matches("h1, #goal")) return element.getBoundingClientRect();
    const range = new Range();
    range.selectNodeContents(element);
    return range.getBoundingClientRect();
  }

  const overlaps = (a, b) => a.left < b.right && b.left < a.right && a.top < b.bottom && b.top < a.bottom;
  const holds = (a, b) => a.left <= b.left && b.right <= a.right && a.top <= b.top && b.bottom <= a.bottom;
  const faults = new Set();
  const placed = [];
  for (const thing of things) {
    for (const element of document.querySelectorAll(thing)) {
      if (!element.checkVisibility()) continue;
      const box = boxOf(element);
      if (!holds(new DOMRect(0, 0, innerWidth, innerHeight), box)) faults.add(`${thing} is cut off`);
      for (const [other, taken] of placed) {
        // A toast soon goes, and may use the same patch of sky as the notice.
        if (thing === ".toast" && other === ".notice") continue;
        if (overlaps(box, taken)) faults.add(`${thing} overlaps ${other}`);
      }

      placed.push([thing, box]);
    }
  }

  for (const name of document.querySelectorAll(".rack span")) {
    if (!holds(boxOf(name.parentElement), boxOf(name))) faults.add("an instrument's name spills");
  }

  return [...faults];
}

// This runs in the page. It chooses a page of a book.
async function choose(book, page) {
  for (const label of [book, page]) {
    document.querySelector(`[aria-label^="${label}"]`).click();
    await run(0.1);
  }
}

const windows = [[480, 320], [540, 400], [390, 420], [320, 360]];

await step(async ({ call, until, resize, give }) => {
  // The sound is held back, so that the page goes on asking for a tap.
  await call(() => {
    Object.defineProperty(BaseAudioContext.prototype, "state", { get: () => "suspended" });

    // A toast lasts five seconds, and now stays.
    const wait = setTimeout;
    window.setTimeout = (done, ms) => (ms > 4000 ? 0 : wait(done, ms));
  });
  await give("3", 7);
  for (const harmonic of [2, 3, 5]) await give("3", harmonic);
  await until(() => texts(".toast").join().includes("Barbershop seventh"));
  assert.deepEqual(await call(() => texts("#chord, .notice")), ["Barbershop seventh", "Tap here for sound"]);

  const faults = [];
  for (const [book, page] of [["Chord book", "F major seventh"], ["Tune book", "Storm"]]) {
    await call(choose, book, page);
    for (const [width, height] of windows) {
      await resize(width, height);
      for (const fault of await call(crowding)) faults.push(`${page}, ${width} by ${height}: ${fault}`);
    }

    console.log(`${page}: looked at ${windows.length} windows`);
  }

  assert.ok(faults.length === 0, `${faults.length} faults:\n${faults.join("\n")}`);
});
