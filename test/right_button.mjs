#!/usr/bin/env node
// The right mouse button neither stops a friend nor takes the swing. A page test can't drag with it.
import assert from "node:assert/strict";
import { step } from "./lib/stepping.mjs";

// This runs in the page.
function middleOfInes() {
  const { x, y, width, height } = document.querySelector("#ines .stop").getBoundingClientRect();
  return { x: x + width / 2, y: y + height / 2 };
}

const sky = { x: 500, y: 150 };

await step(async ({ send, call, resize, press, swing, give }) => {
  async function drag(button, { x, y }, pixels) {
    const mouse = (type, at) => send("Input.dispatchMouseEvent", { type, button, clickCount: 1, x: at, y });
    await mouse("mousePressed", x);
    await mouse("mouseMoved", x + pixels);
    await mouse("mouseReleased", x + pixels);
  }

  // What each friend has, the note in the ring, and what the coach says, three seconds from now.
  const later = () =>
    call(async () => {
      await run(3);
      return [texts(".stop"), ...texts(".note-name, .coach")];
    });

  await resize(1280, 800);
  await give("3", 2);
  await swing("3", 3);
  await call(() => run(9));
  await drag("right", await call(middleOfInes), 0);
  await drag("right", sky, 40);
  assert.deepEqual(await later(), [["C4"], "G4", "Steady! Press H and Kofi will take it."]);
  console.log("ok: the right button does nothing");

  await call(() => document.querySelector("#ines .stop").focus());
  await press(" ");
  assert.deepEqual(await later(), [[], "G4", "Steady! Press H and Ines will take it."]);
  console.log("ok: Space on her tag stops Ines");

  // This shows that the page does hear such a drag.
  await drag("left", sky, 40);
  assert.deepEqual((await later())[0], ["G4"]);
  console.log("ok: the same drag with the left button hands the swing over");
});
