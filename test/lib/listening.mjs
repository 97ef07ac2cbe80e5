// Plays the built page by its keys, in real time, and listens to what it sends to the speakers.
import { play } from "./playing.mjs";

// This runs in the page. It gives `analysers`, which hear each ear's channel and both together.
function tapSpeakers() {
  const connect = AudioNode.prototype.connect;
  let tap;
  AudioNode.prototype.connect = function (target, ...rest) {
    if (target instanceof AudioDestinationNode) {
      tap ??= listenBeside(target);
      connect.call(this, tap);
    }
    return connect.call(this, target, ...rest);
  };

  // The tap mixes its channels as the speakers do, so a mono sound is the same in both ears.
  function listenBeside({ context, channelCount }) {
    const mixer = (count) =>
      new GainNode(context, { channelCount: count, channelCountMode: "explicit" });
    const analyser = () => new AnalyserNode(context, { fftSize: 16384, smoothingTimeConstant: 0 });
    const [input, stereo] = [mixer(channelCount), mixer(2)];
    const splitter = new ChannelSplitterNode(context, { numberOfOutputs: 2 });
    window.analysers = { left: analyser(), right: analyser(), both: analyser() };
    input.connect(stereo).connect(splitter);
    stereo.connect(analysers.both);
    splitter.connect(analysers.left, 0);
    splitter.connect(analysers.right, 1);
    return input;
  }

  // The decibels at each frequency, over the last third of a second.
  window.spectrum = (ear) => {
    const analyser = analysers[ear];
    const decibels = new Float32Array(analyser.frequencyBinCount);
    analyser.getFloatFrequencyData(decibels);
    return { decibels, hertzPerBin: analyser.context.sampleRate / analyser.fftSize };
  };

  // The strongest frequency, which is 0 in silence.
  window.hertz = () => {
    if (!window.analysers) return null;
    const { decibels, hertzPerBin } = spectrum("both");
    const loudest = Math.max(...decibels);
    return loudest < -100 ? 0 : decibels.indexOf(loudest) * hertzPerBin;
  };
}

// Opens the page, and gives `steps` the ways to play it and hear it.
export async function listen(steps) {
  await play({ setup: tapSpeakers, pauseMs: 100, report: console.log }, async (page) => {
    const { until } = page;
    await steps({
      ...page,
      steady: () => until("the swing is steady", `!!document.querySelector(".coach.ready")`),
      hear: (what, hertz) => until(what, "hertz()", (heard) => Math.abs(heard - hertz) < 6),
      silence: (what) => until(what, "hertz()", (heard) => heard === 0),
    });
  });
}
