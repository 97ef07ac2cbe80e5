#!/usr/bin/env node
// Long runs of even loops on the built page, each of which has to settle on one note.
import assert from "node:assert/strict";
import { step } from "./lib/stepping.mjs";

// This runs in the page. It gives each note and color that the ring has after `settling` seconds.
async function loop({ pace, seconds, settling = 20, frames = 60, reports = 60, height, from = 0 }) {
  const seen = new Set();
  const color = () => (document.querySelector(".ring.ready") ? "green" : "plain");
  const reported = (time) => Math.floor(time * reports + 1e-9) / reports;
  await run(seconds, {
    frames,
    before: (time) => moveTo(onLoop(from + pace * reported(time), { height })),
    after: (time) => time >= settling && seen.add(`${texts(".note-name")} ${color()}`),
  });
  return [...seen];
}

const runs = [
  ["1", "F4", { pace: 1.56, height: 0.6, seconds: 60 }],
  ["1", "A4", { pace: 1.99, height: 0.6, seconds: 60 }],
  ["1", "C5", { pace: 2.37, height: 0.6, seconds: 60 }],
  ["1", "F4", { pace: 1.48, height: 0.7, seconds: 60 }],
  ["1", "E♭5", { pace: 2.8, height: 0.6, seconds: 60 }],
  // This is only just holding on, so the least jolt from the frame loop would lose it.
  ["1", "F5", { pace: 2.8, seconds: 60 }],
  ["3", "C6", { pace: 3.42, reports: 25, seconds: 125 }],
  ["3", "C6", { pace: 3.32, reports: 30, frames: 120, seconds: 125 }],
  ["3", "C6", { pace: 3.35, reports: 15, frames: 15, seconds: 125 }],
];

for (const [instrument, note, loops] of runs) {
  await step(async ({ call, press, touch }) => {
    await press(instrument);
    await touch("touchStart", await call(() => onLoop(0)));
    assert.deepEqual(await call(loop, loops), [`${note} green`]);
    console.log(`ok: ${note} from ${JSON.stringify(loops)}`);
  });
}

await step(async ({ call, touch }) => {
  await touch("touchStart", await call(() => onLoop(0)));
  assert.deepEqual(await call(loop, { pace: 1.82, seconds: 8, settling: 8 }), ["C5 green"]);
  const slower = await call(loop, { pace: 1.58, seconds: 10, settling: 0, from: 1.82 * 8 });
  assert.ok(slower.every((seen) => seen.startsWith("C5")));
  await touch("touchEnd");
  assert.deepEqual(await call(() => texts("#ines .stop")), ["C5"]);
  console.log("ok: C5 holds on, and Ines takes it");
});
