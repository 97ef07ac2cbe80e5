// Plays the built page with its frames stepped by hand. That's far quicker than a page test's
// pointer, so it suits a long swing, or a look at every frame or every size of window.
import { setTimeout as sleep } from "node:timers/promises";
import { withPage } from "./chromium.mjs";

// This runs in the page, before its own script.
function takeOverFrames() {
  let waiting = [];
  let now = 0;
  window.requestAnimationFrame = (callback) => waiting.push(callback);

  // Runs frames for this long. `before` and `after` get the seconds so far, at each frame.
  window.run = async (seconds, { frames = 10, before, after } = {}) => {
    for (let frame = 1; frame <= Math.round(seconds * frames); frame++) {
      before?.(frame / frames);
      now += 1000 / frames;
      for (const callback of waiting.splice(0)) callback(now);
      await scheduler.yield();
      after?.(frame / frames);
    }
  };

  window.texts = (selector) => [...document.querySelectorAll(selector)].map((e) => e.textContent);

  // The pixel that's this many turns clockwise from the right of a loop. The ring is 1 by 1.
  window.onLoop = (turns, { width = 1, height = 1 } = {}) => {
    const angle = 2 * Math.PI * turns;
    const place = new DOMPoint(50 * width * Math.cos(angle), 50 * height * Math.sin(angle));
    const { x, y } = place.matrixTransform(document.querySelector(".ring").getScreenCTM());
    return { x, y };
  };

  // Moves the first pointer that came down.
  let pointerId;
  addEventListener("pointerdown", (event) => (pointerId ??= event.pointerId), true);
  window.moveTo = ({ x, y }) => {
    const move = new PointerEvent("pointermove", { pointerId, clientX: x, clientY: y, bubbles: true });
    document.querySelector("#field").dispatchEvent(move);
  };
}

// Opens the page on a touch screen, and gives `steps` the ways to play it.
export async function step(steps) {
  await withPage(process.env.SITE, takeOverFrames, async ({ send }) => {
    // Calls a function in the page.
    async function call(code, ...inputs) {
      const expression = `(${code})(...${JSON.stringify(inputs)})`;
      const options = { expression, returnByValue: true, awaitPromise: true };
      const { result, exceptionDetails } = await send("Runtime.evaluate", options);
      if (exceptionDetails) throw new Error(result.description);
      return result.value;
    }

    async function until(isTrue, ...inputs) {
      const deadline = Date.now() + 60_000;
      while (!(await call(isTrue, ...inputs))) {
        if (Date.now() > deadline) throw new Error(`not true: ${isTrue}`);
        await sleep(5);
      }
    }

    async function resize(width, height) {
      const screen = { width, height, deviceScaleFactor: 1, mobile: false };
      await send("Emulation.setDeviceMetricsOverride", screen);
      await until((width, height) => innerWidth === width && innerHeight === height, width, height);
      await call(() => dispatchEvent(new Event("resize")));
    }

    async function press(key) {
      for (const type of ["keyDown", "keyUp"]) await send("Input.dispatchKeyEvent", { type, key });
    }

    // Picks up the instrument that has this key, and has the keys swing it until it's steady.
    async function swing(key, harmonic) {
      await press(key);
      for (let level = 2; level <= harmonic; level++) await press("ArrowUp");
      await call(() => run(9));
    }

    await send("Emulation.setTouchEmulationEnabled", { enabled: true });
    await until(() => !!document.querySelector("#field"));
    await steps({
      send,
      call,
      until,
      resize,
      press,
      swing,
      give: (key, harmonic) => swing(key, harmonic).then(() => press("h")),
      touch: (type, ...touchPoints) => send("Input.dispatchTouchEvent", { type, touchPoints }),
    });
  });
}
