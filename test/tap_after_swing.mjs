#!/usr/bin/env node
// A browser may take a finger that lifts in mid circle for a fling, and spend the next tap on
// stopping it. The page tests' fingers never fling, so this plays in real time.
import { setTimeout as sleep } from "node:timers/promises";
import { listen } from "./lib/listening.mjs";

// This runs in the page.
function middleOf(selector) {
  const { x, y, width, height } = document.querySelector(selector).getBoundingClientRect();
  return { x: x + width / 2, y: y + height / 2 };
}

await listen(async ({ send, evaluate, until }) => {
  await send("Emulation.setDeviceMetricsOverride", { width: 800, height: 600, deviceScaleFactor: 1, mobile: true });
  await send("Emulation.setTouchEmulationEnabled", { enabled: true });
  await until("it's a touch screen", `matchMedia("(pointer: coarse)").matches`);
  const touch = (type, ...touchPoints) => send("Input.dispatchTouchEvent", { type, touchPoints });
  const find = (selector) => evaluate(`(${middleOf})(${JSON.stringify(selector)})`);

  async function swingAndTap(start, button) {
    const [from, to] = [await find(start), await find(button)];
    await touch("touchStart", from);
    for (let angle = 0.4; angle < 7; angle += 0.4) {
      await touch("touchMove", { x: from.x + 80 * Math.sin(angle), y: from.y + 80 * (1 - Math.cos(angle)) });
    }

    await touch("touchEnd");
    await touch("touchStart", to);
    await sleep(50);
    await touch("touchEnd");
  }

  await swingAndTap("#field", "[aria-label=Mute]");
  await until("Mute takes a tap just after a swing", `!!document.querySelector("[aria-label=Mute][aria-pressed=true]")`);
});
