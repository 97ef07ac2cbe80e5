// Plays the built page by its keys, in real time, and listens to what it sends to the speakers.
import { setTimeout as sleep } from "node:timers/promises";
import { withPage } from "./chromium.mjs";

// This runs in the page. It gives `analysers`, which hear each ear's channel and both together.
function tapSpeakers() {
  const connect = AudioNode.prototype.connect;
  let tap;
  AudioNode.prototype.connect = function (target, ...rest) {
    if (target instanceof AudioDestinationNode) {
      tap ??= listenBeside(target);
      connect.call(this, tap);
    }
    return connect.call(this, target, ...rest);
  };

  // The tap mixes its channels as the speakers do, so a mono sound is the same in both ears.
  function listenBeside({ context, channelCount }) {
    const mixer = (count) =>
      new GainNode(context, { channelCount: count, channelCountMode: "explicit" });
    const analyser = () => new AnalyserNode(context, { fftSize: 16384, smoothingTimeConstant: 0 });
    const [input, stereo] = [mixer(channelCount), mixer(2)];
    const splitter = new ChannelSplitterNode(context, { numberOfOutputs: 2 });
    window.analysers = { left: analyser(), right: analyser(), both: analyser() };
    input.connect(stereo).connect(splitter);
    stereo.connect(analysers.both);
    splitter.connect(analysers.left, 0);
    splitter.connect(analysers.right, 1);
    return input;
  }

  // The decibels at each frequency, over the last third of a second.
  window.spectrum = (ear) => {
    const analyser = analysers[ear];
    const decibels = new Float32Array(analyser.frequencyBinCount);
    analyser.getFloatFrequencyData(decibels);
    return { decibels, hertzPerBin: analyser.context.sampleRate / analyser.fftSize };
  };

  // The strongest frequency, which is 0 in silence.
  window.hertz = () => {
    if (!window.analysers) return null;
    const { decibels, hertzPerBin } = spectrum("both");
    const loudest = Math.max(...decibels);
    return loudest < -100 ? 0 : decibels.indexOf(loudest) * hertzPerBin;
  };
}

// Opens the page, and gives `steps` the ways to play it and hear it.
export async function listen(steps) {
  await withPage(process.env.SITE, tapSpeakers, async ({ send, evaluate }) => {
    // A busy machine slows the page down, so each check waits for what it expects.
    async function until(what, measure, isRight = Boolean) {
      const deadline = Date.now() + 60_000;
      for (;;) {
        const measured = await evaluate(measure);
        const shown = JSON.stringify(measured);
        if (measured != null && isRight(measured)) return console.log(`ok: ${what}: ${shown}`);
        if (Date.now() > deadline) throw new Error(`not true: ${what}. It measured ${shown}.`);
        await sleep(100);
      }
    }

    async function press(key) {
      const windowsVirtualKeyCode = key === "ArrowUp" ? 38 : key.toUpperCase().charCodeAt(0);
      for (const type of ["keyDown", "keyUp"]) {
        await send("Input.dispatchKeyEvent", { type, key, windowsVirtualKeyCode });
      }
    }

    // Picks up the instrument that has this key, and sets the keys stirring toward a harmonic.
    async function swing(key, harmonic) {
      await press(key);
      for (let level = 2; level <= harmonic; level++) await press("ArrowUp");
    }

    await until("the page is drawn", `!!document.querySelector("#field")`);
    await steps({
      send,
      evaluate,
      until,
      press,
      swing,
      steady: () => until("the swing is steady", `!!document.querySelector(".coach.ready")`),
      hear: (what, hertz) => until(what, "hertz()", (heard) => Math.abs(heard - hertz) < 6),
      silence: (what) => until(what, "hertz()", (heard) => heard === 0),
    });
  });
}
