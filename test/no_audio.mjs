#!/usr/bin/env node
// Checks that a browser that can't make the sound says so, and that the toy can still be played.
import { listen } from "./lib/listening.mjs";

// Each of these runs in the page, before the first key press, and breaks one step of starting up.
const faults = {
  "there's no AudioContext": () => delete window.AudioContext,
  "an AudioContext is refused": () => {
    window.AudioContext = function () {
      throw new DOMException("No audio device", "NotSupportedError");
    };
  },
  "there are no worklets, as over plain http": () => {
    delete BaseAudioContext.prototype.audioWorklet;
    delete window.AudioWorkletNode;
  },
  "the synthesizer can't be loaded": () => {
    Worklet.prototype.addModule = () => Promise.reject(new DOMException("Offline", "AbortError"));
  },
};

const alerts = `[...document.querySelectorAll("[role=alert]")].map((it) => it.textContent).join("")`;
const notice = "This browser can't make the sound here.";

for (const [fault, cause] of Object.entries(faults)) {
  await listen(async ({ evaluate, until, swing, steady }) => {
    await evaluate(`(${cause})()`);
    await swing("3", 3);
    await until(`it says so when ${fault}`, alerts, (text) => text === notice);
    await steady();
  });
}
