// The ways to play the built page that every script has, whether it listens or steps the frames.
import { setTimeout as sleep } from "node:timers/promises";
import { withPage } from "./chromium.mjs";

// Opens the page with `setup` run before its own script, and gives `steps` the ways to play it.
// `until` waits `pauseMs` between looks, and tells `report` what it has seen come true.
export async function play({ setup, pauseMs, report }, steps) {
  await withPage(process.env.SITE, setup, async ({ send, evaluate }) => {
    // A busy machine slows the page down, so each check waits for what it expects.
    async function until(what, measure, isRight = Boolean) {
      const deadline = Date.now() + 60_000;
      for (;;) {
        const measured = await evaluate(measure);
        const shown = JSON.stringify(measured);
        if (measured != null && isRight(measured)) return report?.(`ok: ${what}: ${shown}`);
        if (Date.now() > deadline) throw new Error(`not true: ${what}. It measured ${shown}.`);
        await sleep(pauseMs);
      }
    }

    async function press(key) {
      const windowsVirtualKeyCode = key === "ArrowUp" ? 38 : key.toUpperCase().charCodeAt(0);
      for (const type of ["keyDown", "keyUp"]) {
        await send("Input.dispatchKeyEvent", { type, key, windowsVirtualKeyCode });
      }
    }

    // Picks up the instrument that has this key, and sets the keys stirring toward a harmonic.
    async function swing(key, harmonic) {
      await press(key);
      for (let level = 2; level <= harmonic; level++) await press("ArrowUp");
    }

    const touch = (type, ...touchPoints) => send("Input.dispatchTouchEvent", { type, touchPoints });

    await until("the page is drawn", `!!document.querySelector("#field")`);
    await steps({ send, evaluate, until, press, swing, touch });
  });
}
