#!/usr/bin/env node
// Nothing is printed over anything else, in any window from 320 by 256 up. site/src/zoom.tests
// checks more states of the page in fewer windows, and says how its list of things differs.
import assert from "node:assert/strict";
import { step } from "./lib/stepping.mjs";

// This runs in the page, and says what overlaps or spills.
function crowding() {
  const things = [
    "h1", "#chord", ".tools button", "aside button", "#goal", ".letters li", "#tune", ".steps li",
    ".notice", ".toast", "#ines", "#kofi", "#mei", "#otto", ".coach", ".rack button", ".ladder span",
    ".readout span",
  ];

  // A heading's box is wider than its words.
  function boxOf(element) {
    if (!element.matches("h1, #goal")) return element.getBoundingClientRect();
    const range = new Range();
    range.selectNodeContents(element);
    return range.getBoundingClientRect();
  }

  const overlaps = (a, b) => a.left < b.right && b.left < a.right && a.top < b.bottom && b.top < a.bottom;
  const holds = (a, b) => a.left <= b.left && b.right <= a.right && a.top <= b.top && b.bottom <= a.bottom;
  const faults = new Set();
  const placed = [];
  for (const thing of things) {
    for (const element of document.querySelectorAll(thing)) {
      if (!element.checkVisibility()) continue;
      const box = boxOf(element);
      if (!holds(new DOMRect(0, 0, innerWidth, innerHeight), box)) faults.add(`${thing} is cut off`);
      for (const [other, taken] of placed) {
        if (overlaps(box, taken)) faults.add(`${thing} overlaps ${other}`);
      }

      placed.push([thing, box]);
    }
  }

  for (const name of document.querySelectorAll(".rack span")) {
    if (!holds(boxOf(name.parentElement), boxOf(name))) faults.add("an instrument's name spills");
  }

  // The style sheets lay out an upright window for the tall picture, which layout.stet chooses.
  const picture = document.querySelector("#field").viewBox.baseVal;
  const shouldBeTall = matchMedia("(orientation: portrait) and (min-height: 420px)").matches;
  if (picture.height > picture.width !== shouldBeTall) faults.add("it has the wrong picture");

  return [...faults];
}

// This runs in the page. It chooses a page of a book.
async function choose(book, page) {
  for (const label of [book, page]) {
    document.querySelector(`[aria-label^="${label}"]`).click();
    await run(0.1);
  }
}

// This runs in the page. It gives the sizes on both sides of each of the style sheets' breakpoints.
function breakpoints(side) {
  const styles = [...document.styleSheets].flatMap((sheet) => [...sheet.cssRules]);
  const conditions = styles.map((rule) => rule.conditionText).join();
  const limits = conditions.matchAll(new RegExp(`(min-|max-)?${side}(?:: | ([<>])= )(\\d+)px`, "g"));
  return [...limits].flatMap(([, bound, sign, pixels]) => {
    return [+pixels, +pixels + (bound === "max-" || sign === "<" ? 1 : -1)];
  });
}

// Every pair of these sizes and the breakpoints, and windows that are square or only just not.
async function windowsFor(call) {
  const sizes = async (side, least, more) =>
    new Set([least, ...more, ...(await call(breakpoints, side))].filter((size) => size >= least));
  const widths = await sizes("width", 320, [350, 368, 390, 480, 540, 660, 880, 1400]);
  const heights = await sizes("height", 256, [285, 360, 400, 419, 420, 700, 900]);
  const squares = [...widths, ...heights].filter((size) => size > 320);
  return [
    ...[...widths].flatMap((width) => [...heights].map((height) => [width, height])),
    ...squares.flatMap((size) => [[size - 1, size], [size, size], [size, size - 1], [size, size + 1]]),
  ];
}

// A long goal with stray letters, the longest heading, and the widest steps.
const goals = [["Chord book", "F major seventh"], ["Tune book", "First steps"], ["Tune book", "Storm"]];

await step(async ({ call, until, resize, give }) => {
  // The sound is held back, so that the page goes on asking for a tap.
  await call(() => {
    Object.defineProperty(BaseAudioContext.prototype, "state", { get: () => "suspended" });

    // A toast lasts five seconds, and now stays.
    const wait = setTimeout;
    window.setTimeout = (done, ms) => (ms > 4000 ? 0 : wait(done, ms));
  });
  await give("3", 7);
  for (const harmonic of [2, 3, 5]) await give("3", harmonic);
  await until("the chord has its toast", `texts(".toast").join().includes("Barbershop seventh")`);
  assert.deepEqual(await call(() => texts("#chord, .notice")), ["Barbershop seventh", "Tap here for sound"]);

  // The chord book's button is widest when it's full, but then there would be no goal or toast.
  await call(() => (document.querySelector("#found").textContent = "10/10"));

  const faults = [];
  const windows = await windowsFor(call);
  for (const [book, page] of goals) {
    await call(choose, book, page);
    for (const [width, height] of windows) {
      await resize(width, height);
      for (const fault of await call(crowding)) faults.push(`${page}, ${width} by ${height}: ${fault}`);
    }

    console.log(`${page}: looked at ${windows.length} windows`);
  }

  assert.ok(faults.length === 0, `${faults.length} faults:\n${faults.join("\n")}`);
});
