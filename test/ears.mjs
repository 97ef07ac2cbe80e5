#!/usr/bin/env node
// Checks that the two ears reach the speakers apart: that her own swing wheels and wavers in step
// with the picture, and that a full band is all there, with each friend on her own side.
import { listen } from "./lib/listening.mjs";

// This runs in the page, for three seconds. `wheel` is how many decibels the sound moves to the
// right between a tip that's drawn on the left and one on the right. `left` and `right` are how
// many hertz higher that ear's channel is while the ear is drawn sharp than while it's drawn flat.
async function followTheTip() {
  function lately(ear) {
    const all = new Float32Array(analysers[ear].fftSize);
    analysers[ear].getFloatTimeDomainData(all);
    const samples = all.subarray(-1024);
    const rises = [];
    for (let i = 1; i < samples.length; i++) {
      const [before, after] = [samples[i - 1], samples[i]];
      if (before < 0 && after >= 0) rises.push(i - after / (after - before));
    }
    return {
      decibels: 10 * Math.log10(samples.reduce((sum, sample) => sum + sample * sample, 0)),
      hertz: ((rises.length - 1) * analysers[ear].context.sampleRate) / (rises.at(-1) - rises[0]),
      isDrawnSharp: !!document.querySelector(`#ear-${ear} .sharp`),
    };
  }

  const frames = [];
  for (const end = performance.now() + 3000; performance.now() < end; ) {
    await new Promise(requestAnimationFrame);
    const degrees = document.querySelector(".held .swung").transform.baseVal[0].angle;
    const isTipOnRight = Math.cos((degrees * Math.PI) / 180) > 0;
    frames.push({ isTipOnRight, left: lately("left"), right: lately("right") });
  }

  const mean = (numbers) => numbers.reduce((sum, number) => sum + number, 0) / numbers.length;
  const contrast = (value, test) =>
    mean(frames.filter(test).map(value)) - mean(frames.filter((it) => !test(it)).map(value));
  return {
    wheel: contrast((it) => it.right.decibels - it.left.decibels, (it) => it.isTipOnRight),
    left: contrast((it) => it.left.hertz, (it) => it.left.isDrawnSharp),
    right: contrast((it) => it.right.hertz, (it) => it.right.isDrawnSharp),
  };
}

// This runs in the page, for three seconds. It gives each ear's decibels around each frequency.
async function levelsAt(frequencies) {
  const powers = frequencies.map(() => ({ left: 0, right: 0 }));
  const looks = 30;
  for (let look = 0; look < looks; look++) {
    await new Promise((resolve) => setTimeout(resolve, 100));
    for (const ear of ["left", "right"]) {
      const { decibels, hertzPerBin } = spectrum(ear);
      decibels.forEach((level, bin) => {
        const near = frequencies.findIndex((hertz) => Math.abs(bin * hertzPerBin - hertz) < 12);
        if (near >= 0) powers[near][ear] += 10 ** (level / 10) / looks;
      });
    }
  }

  const inDecibels = (power) => Math.round(100 * Math.log10(power + 1e-20)) / 10;
  return powers.map(({ left, right }) => ({ left: inDecibels(left), right: inDecibels(right) }));
}

// In the order that they take a swing. The Bull's growl rises and falls around 56 Hz.
const friends = [
  { key: "1", harmonic: 5, hertz: 440, near: "left", far: "right" },
  { key: "3", harmonic: 5, hertz: 660, near: "right", far: "left" },
  { key: "4", harmonic: 4, hertz: 56, near: "left", far: "right" },
  { key: "2", harmonic: 5, hertz: 495, near: "right", far: "left" },
];

// A voice is above -32 dB in its nearer ear, and a frequency that has no voice is below -50.
const audible = -42;

await listen(async ({ until, press, swing, steady }) => {
  for (const [taken, { key, harmonic }] of friends.entries()) {
    await swing(key, harmonic);
    await steady();

    // It wheels by about 16 dB and wavers by 8 Hz. A sound that doesn't measures under 1 of either.
    if (taken === 0) {
      await until(
        "her swing wheels and wavers with the tip",
        `(${followTheTip})()`,
        ({ wheel, left, right }) => wheel > 6 && left > 3 && right > 3,
      );
    }

    await press("h");
    await until("a friend has it", `document.querySelectorAll(".stop").length > ${taken}`);
  }

  await swing("3", 4);
  await until("she's on 528 Hz", `document.querySelector("#sound").textContent.includes("528")`);
  await until(
    "all five are heard, and each friend is louder on her own side",
    `(${levelsAt})([528, ${friends.map(({ hertz }) => hertz)}])`,
    ([own, ...theirs]) =>
      Math.min(own.left, own.right) > audible &&
      friends.every(({ near, far }, i) => theirs[i][near] > Math.max(audible, theirs[i][far] + 6)),
  );
});
