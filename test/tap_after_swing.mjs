#!/usr/bin/env node
// A browser may take a finger that lifts in mid circle for a fling, and spend the next tap on
// stopping it. The page tests' fingers never fling, so this plays in real time.
import { setTimeout as sleep } from "node:timers/promises";
import { listen } from "./lib/listening.mjs";

// This runs in the page.
function middleOf(selector) {
  const { x, y, width, height } = document.querySelector(selector).getBoundingClientRect();
  return { x: x + width / 2, y: y + height / 2 };
}

await listen(async ({ send, evaluate, until, touch }) => {
  const screen = { width: 800, height: 600, deviceScaleFactor: 1, mobile: true };
  await send("Emulation.setDeviceMetricsOverride", screen);
  await send("Emulation.setTouchEmulationEnabled", { enabled: true });
  await until("it's a touch screen", `matchMedia("(pointer: coarse)").matches`);
  const find = (selector) => evaluate(`(${middleOf})(${JSON.stringify(selector)})`);

  async function swingAndTap(start, button) {
    const [from, to] = [await find(start), await find(button)];
    await touch("touchStart", from);
    for (let angle = 0.4; angle < 7; angle += 0.4) {
      const [x, y] = [from.x + 50 * Math.sin(angle), from.y - 50 * (1 - Math.cos(angle))];
      await touch("touchMove", { x, y });
    }

    await touch("touchEnd");
    await touch("touchStart", to);
    await sleep(50);
    await touch("touchEnd");
  }

  // The words in the ring are gone as soon as she takes hold, so that finger's target is too.
  for (const start of ["#field", ".invitation", ".held", "#mei"]) {
    for (const button of ["[aria-label=Mute]", "[aria-label=Bull]", "[aria-label=Hornet]"]) {
      const pressed = `document.querySelector("${button}").ariaPressed`;
      const before = await evaluate(pressed);
      await until("the ring invites a swing", `!!document.querySelector(".invitation")`);
      await swingAndTap(start, button);
      await until(`${button} acts after a swing from ${start}`, pressed, (now) => now !== before);
    }
  }
});
