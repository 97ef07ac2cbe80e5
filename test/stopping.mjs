#!/usr/bin/env node
// A tap on a friend has to reach her, whatever is swung across her.
import assert from "node:assert/strict";
import { step } from "./lib/stepping.mjs";

// This runs in the page. It circles at the long tube's pace for A4, and gives the notes heard.
async function circle(from, to) {
  const heard = new Set();
  await run(to - from, {
    frames: 60,
    before: (seconds) => moveTo(onLoop(1.97 * (from + seconds))),
    after: () => heard.add(texts(".note-name").join()),
  });
  return [...heard];
}

// This runs in the page. It gives the middle of Ines's tag, if the tube's blur is over that.
function tagUnderBlur() {
  const { x, y, width, height } = document.querySelector("#ines .stop text").getBoundingClientRect();
  const middle = new DOMPoint(x + width / 2, y + height / 2);
  const isOver = (fan) => fan.isPointInFill(middle.matrixTransform(fan.getScreenCTM().inverse()));
  return [...document.querySelectorAll(".held .fan")].some(isOver) && { x: middle.x, y: middle.y };
}

for (const [width, height] of [[390, 844], [768, 1024]]) {
  await step(async ({ call, resize, press, give, touch }) => {
    await resize(width, height);
    await give("3", 2);
    await press("1");
    await touch("touchStart", { id: 1, ...(await call(() => onLoop(0))) });
    let seconds = 8;
    await call(circle, 0, seconds);
    while (seconds < 9 && !(await call(tagUnderBlur))) await call(circle, seconds, (seconds += 0.05));

    const tag = { id: 2, ...(await call(tagUnderBlur)) };
    await touch("touchStart", tag);
    await touch("touchEnd", tag);
    assert.deepEqual(await call(() => texts(".stop")), []);
    assert.deepEqual(await call(circle, seconds, seconds + 3), ["A4"]);
    console.log(`ok: a second finger stops Ines through the blur at ${width} by ${height}`);
  });
}

// This runs in the page. It circles ever wider, out to her whole reach. At each frame it finds what
// a tap would land on, for each friend's tag, face, body and hands, and gives those that miss her.
async function missesWhileCircling() {
  const misses = new Set();
  const aim = () => {
    for (const friend of ["ines", "kofi", "mei", "otto"]) {
      for (const part of document.querySelectorAll(`#${friend} :is(text, circle, .body > path)`)) {
        const { x, y, width, height } = part.getBoundingClientRect();
        const hit = document.elementFromPoint(x + width / 2, y + height / 2);
        if (hit.closest(`#${friend} .stop`)) continue;
        misses.add(`${friend}'s ${part.tagName} hits ${hit.getAttribute("class") ?? hit.tagName}`);
      }
    }
  };

  const before = (seconds) => moveTo(onLoop(2.3 * seconds, { width: seconds, height: seconds }));
  await run(3, { frames: 30, before, after: aim });
  return [...misses];
}

await step(async ({ call, resize, press, give, touch }) => {
  await resize(390, 844);
  for (const instrument of "1245") await give(instrument, 2);
  assert.equal((await call(() => texts(".stop"))).length, 4);
  await touch("touchStart", await call(() => onLoop(0)));
  for (const [width, height] of [[390, 844], [768, 1024], [844, 390], [1280, 800], [320, 256]]) {
    await resize(width, height);
    for (const instrument of "12345") {
      await press(instrument);
      assert.deepEqual(await call(missesWhileCircling), []);
    }

    console.log(`ok: nothing that's swung takes a friend's tap at ${width} by ${height}`);
  }
});
