#!/usr/bin/env node
// Checks that a browser that can't make the sound says so, and that the toy can still be played.
import { listen } from "./lib/listening.mjs";

// This runs in the page, before the first key press.
function refuseContext() {
  window.AudioContext = function () {
    throw new DOMException("No audio device", "NotSupportedError");
  };
}

const alerts = `[...document.querySelectorAll("[role=alert]")].map((it) => it.textContent).join("")`;

await listen(async ({ evaluate, until, swing, steady }) => {
  await evaluate(`(${refuseContext})()`);
  await swing("3", 3);
  await until("it says so", alerts, (text) => text === "This browser can't make the sound here.");
  await steady();
});
