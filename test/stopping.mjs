#!/usr/bin/env node
// A tap on a friend has to reach her, whatever is swung across her.
import assert from "node:assert/strict";
import { step } from "./lib/stepping.mjs";

// This runs in the page. It circles at the long tube's pace for A4, and gives the notes heard.
async function circle(from, to) {
  const heard = new Set();
  await run(to - from, {
    frames: 60,
    before: (seconds) => moveTo(onRing(1.97 * (from + seconds))),
    after: () => heard.add(texts(".note-name").join()),
  });
  return [...heard];
}

// This runs in the page. It gives the middle of Ines's tag, if the tube's blur is over that.
function tagUnderBlur() {
  const { x, y, width, height } = document.querySelector("#ines .stop text").getBoundingClientRect();
  const middle = new DOMPoint(x + width / 2, y + height / 2);
  const isOver = (fan) => fan.isPointInFill(middle.matrixTransform(fan.getScreenCTM().inverse()));
  return [...document.querySelectorAll(".held .fan")].some(isOver) && { x: middle.x, y: middle.y };
}

for (const [width, height] of [[390, 844], [768, 1024]]) {
  await step(async ({ call, resize, press, give, touch }) => {
    await resize(width, height);
    await give("3", 2);
    await press("1");
    await touch("touchStart", { id: 1, ...(await call(() => onRing(0))) });
    let seconds = 8;
    await call(circle, 0, seconds);
    while (seconds < 9 && !(await call(tagUnderBlur))) await call(circle, seconds, (seconds += 0.05));

    const tag = { id: 2, ...(await call(tagUnderBlur)) };
    await touch("touchStart", tag);
    await touch("touchEnd", tag);
    assert.deepEqual(await call(() => texts(".stop")), []);
    assert.deepEqual(await call(circle, seconds, seconds + 3), ["A4"]);
    console.log(`ok: a second finger stops Ines through the blur at ${width} by ${height}`);
  });
}
