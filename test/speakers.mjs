#!/usr/bin/env node
// Plays the built page in real time, and listens to what it sends to the speakers. The page tests
// can't hear, so this is what checks that the synthesizer is started, fed and connected.
import { setTimeout as sleep } from "node:timers/promises";
import { withPage } from "./lib/chromium.mjs";

// This runs in the page. It gives `hertz()`, the strongest frequency, which is 0 in silence.
function tapSpeakers() {
  const connect = AudioNode.prototype.connect;
  let analyser;
  AudioNode.prototype.connect = function (target, ...rest) {
    if (target instanceof AudioDestinationNode) {
      analyser = new AnalyserNode(this.context, { fftSize: 16384, smoothingTimeConstant: 0 });
      connect.call(this, analyser);
    }
    return connect.call(this, target, ...rest);
  };

  window.hertz = () => {
    if (!analyser) return null;
    const decibels = new Float32Array(analyser.frequencyBinCount);
    analyser.getFloatFrequencyData(decibels);
    const loudest = Math.max(...decibels);
    if (loudest < -100) return 0;
    return (decibels.indexOf(loudest) * analyser.context.sampleRate) / analyser.fftSize;
  };

  window.setHidden = (hidden) => {
    const visibilityState = hidden ? "hidden" : "visible";
    for (const [name, value] of Object.entries({ hidden, visibilityState })) {
      Object.defineProperty(document, name, { value, configurable: true });
    }
    document.dispatchEvent(new Event("visibilitychange", { bubbles: true }));
  };
}

await withPage(process.env.SITE, tapSpeakers, async ({ send, evaluate }) => {
  async function until(what, condition) {
    for (let tries = 0; tries < 600; tries++) {
      if (await evaluate(condition)) return console.log(`ok: ${what}`);
      await sleep(100);
    }
    throw new Error(`not true: ${what}. The speakers have ${await evaluate("hertz()")} Hz.`);
  }

  const hear = (what, hertz) => until(what, `Math.abs(hertz() - ${hertz}) < 6`);
  const silence = (what) => until(what, "hertz() === 0");
  const mute = () => evaluate(`document.querySelector("[aria-label=Mute]").click()`);
  async function press(key, windowsVirtualKeyCode) {
    for (const type of ["keyDown", "keyUp"]) {
      await send("Input.dispatchKeyEvent", { type, key, windowsVirtualKeyCode });
    }
  }

  await until("the page is drawn", `!!document.querySelector("#field")`);
  await press("3", 51);
  await silence("a tube at rest is silent");

  await press("ArrowUp", 38);
  await press("ArrowUp", 38);
  await until("the swing is steady", `!!document.querySelector(".coach.ready")`);
  await hear("the short tube's third harmonic is 396 Hz", 396);

  await press("h", 72);
  await sleep(2500);
  await hear("a friend keeps it up", 396);
  await mute();
  await silence("Mute silences it");
  await mute();
  await hear("it comes back", 396);
  await evaluate("setHidden(true)");
  await silence("a hidden tab is silent");
  await evaluate("setHidden(false)");
  await hear("it comes back again", 396);
  await press("x", 88);
  await silence("stopping the friend leaves silence");
});
