#!/usr/bin/env node
// The page tests can't hear, so this checks that the synthesizer is started, fed and connected.
import { setTimeout as sleep } from "node:timers/promises";
import { listen } from "./lib/listening.mjs";

// This runs in the page.
function setHidden(hidden) {
  const visibilityState = hidden ? "hidden" : "visible";
  for (const [name, value] of Object.entries({ hidden, visibilityState })) {
    Object.defineProperty(document, name, { value, configurable: true });
  }
  document.dispatchEvent(new Event("visibilitychange", { bubbles: true }));
}

// This runs in the page. It gives the growl's frequency on the gauge, and at the speakers.
function growl() {
  return [Number(document.querySelector("#sound").textContent.match(/\d+/)), hertz()];
}

await listen(async ({ evaluate, until, press, swing, steady, hear, silence }) => {
  const mute = () => evaluate(`document.querySelector("[aria-label=Mute]").click()`);

  await press("3");
  await silence("a tube at rest is silent");

  await swing("3", 3);
  await steady();
  await hear("the short tube's third harmonic is 396 Hz", 396);

  await press("h");
  await sleep(2500);
  await hear("a friend keeps it up", 396);
  await mute();
  await silence("Mute silences it");
  await mute();
  await hear("it comes back", 396);
  await evaluate(`(${setHidden})(true)`);
  await silence("a hidden tab is silent");
  await evaluate(`(${setHidden})(false)`);
  await hear("it comes back again", 396);
  await press("x");
  await silence("stopping the friend leaves silence");

  // A growl passes through every lower pitch as it spins up, so it has to be at its top on the
  // gauge too. At 8.75 m/s, the Bull spins 17.5 times a second and the Hornet 40, with two edges.
  await swing("4", 2);
  for (const [key, slat, top] of [["4", "Bull", 35], ["5", "Hornet", 80]]) {
    await press(key);
    await until(`the ${slat} growls at ${top} Hz`, `(${growl})()`, (readings) =>
      readings.every((reading) => Math.abs(reading - top) < 5),
    );
  }
});
