// Plays the built page with its frames stepped by hand. That's far quicker than a page test's
// pointer, so it suits a long swing, or a look at every frame or every size of window.
import { play } from "./playing.mjs";

// This runs in the page, before its own script.
function takeOverFrames() {
  let waiting = [];
  let now = 0;
  window.requestAnimationFrame = (callback) => waiting.push(callback);

  // Runs frames for this long. `before` and `after` get the seconds so far, at each frame.
  window.run = async (seconds, { frames = 10, before, after } = {}) => {
    for (let frame = 1; frame <= Math.round(seconds * frames); frame++) {
      before?.(frame / frames);
      now += 1000 / frames;
      for (const callback of waiting.splice(0)) callback(now);
      await scheduler.yield();
      after?.(frame / frames);
    }
  };

  window.texts = (selector) => [...document.querySelectorAll(selector)].map((e) => e.textContent);

  // The pixel that's this many turns clockwise from the right of a loop. The ring is 1 by 1.
  window.onLoop = (turns, { width = 1, height = 1 } = {}) => {
    const angle = 2 * Math.PI * turns;
    const place = new DOMPoint(50 * width * Math.cos(angle), 50 * height * Math.sin(angle));
    const { x, y } = place.matrixTransform(document.querySelector(".ring").getScreenCTM());
    return { x, y };
  };

  // Moves the first pointer that came down.
  let pointerId;
  addEventListener("pointerdown", (event) => (pointerId ??= event.pointerId), true);
  window.moveTo = ({ x, y }) => {
    const move = new PointerEvent("pointermove", { pointerId, clientX: x, clientY: y, bubbles: true });
    document.querySelector("#field").dispatchEvent(move);
  };
}

// Opens the page on a touch screen, and gives `steps` the ways to play it.
export async function step(steps) {
  await play({ setup: takeOverFrames, pauseMs: 5 }, async (page) => {
    const { send, until, press, swing } = page;

    // Calls a function in the page.
    async function call(code, ...inputs) {
      const expression = `(${code})(...${JSON.stringify(inputs)})`;
      const options = { expression, returnByValue: true, awaitPromise: true };
      const { result, exceptionDetails } = await send("Runtime.evaluate", options);
      if (exceptionDetails) throw new Error(result.description);
      return result.value;
    }

    async function resize(width, height) {
      const screen = { width, height, deviceScaleFactor: 1, mobile: false };
      await send("Emulation.setDeviceMetricsOverride", screen);
      await until("the window is resized", `innerWidth === ${width} && innerHeight === ${height}`);
      await call(() => dispatchEvent(new Event("resize")));
    }

    // Has the keys swing an instrument until it's steady, and hands it over.
    async function give(key, harmonic) {
      await swing(key, harmonic);
      await call(() => run(9));
      await press("h");
    }

    await send("Emulation.setTouchEmulationEnabled", { enabled: true });
    await steps({ ...page, call, resize, give });
  });
}
