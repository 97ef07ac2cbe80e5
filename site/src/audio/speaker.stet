// Starts the browser's audio, and keeps the synthesizer fed with the mix.
import browser
import random
import sound
import ../mix { Mix }
import ../play
import ./synth { Synth }

const echo_seconds = 1.6
const echo_volume = 0.32

// One voice alone needs this to be heard well, and the limiter holds back a full band.
const boost = 1.6

// A browser holds sound back until a click or a key press. The start of a touch isn't enough.
pub type Status = untried | held_back | playing | unavailable

pub var status = Status.untried
pub var is_muted = false
var audio: AudioContext? = none

// A hidden tab gets no frames, so whatever was sounding would freeze into a drone.
live wanted = if @is_muted or play.is_hidden { Mix {} } else { play.mix }

// Call this on anything that the browser may count as the person's leave to make sound.
pub fn wake() {
  if @status == :playing or @status == :unavailable { return }
  if not window.supports("AudioContext") {
    @status = :unavailable
    return
  }

  context = @audio else (AudioContext() catch _ {
    @status = :unavailable
    return
  })

  @audio = context
  @status = status_of(context)
  resume(context)
}

pub fn toggle_mute() { @is_muted = not @is_muted }

fn status_of(context: AudioContext) -> Status {
  if context.state == :running { :playing } else { :held_back }
}

action resume(context: AudioContext) {
  restart if running

  // A phone may refuse during a call, so the next tap tries again.
  await context.resume() catch _ { @status = :held_back }
}

task feed {
  run while @audio is not none and @status != :unavailable

  context = @audio else return
  context.on_statechange(_ => @status = status_of(context))
  rate = context.sample_rate
  var (node, synth) = await sound.keep(context, () => Synth(rate), Synth.fill, channels: 2) else {
    @status = :unavailable
    return
  }

  connect(node, context)
  loop {
    mix = @wanted
    await synth.run((edit it) => it.play(mix))
    await until @wanted != mix
  }
}

fn connect(synth: AudioNode, context: AudioContext) {
  limiter = DynamicsCompressorNode(context, threshold: -6, knee: 6, ratio: 12)
  hills = ConvolverNode(context, buffer: echo_of_hills(context.sample_rate))
  echo = GainNode(context, gain: echo_volume)
  direct = GainNode(context, gain: boost)
  synth.connect(direct)
  direct.connect(limiter)
  direct.connect(hills)
  hills.connect(echo)
  echo.connect(limiter)
  limiter.connect(context.destination)
}

// A burst of dull noise that dies away, and is different in each ear.
fn echo_of_hills(sample_rate: F64) -> AudioBuffer {
  length = (echo_seconds * sample_rate).to_int_clamped(1, 1_000_000)
  buffer = AudioBuffer(length: length, number_of_channels: 2, sample_rate: sample_rate)
  var rng = random.new(3)
  for channel in 0..2 {
    var samples = List<F32>(), noise = 0.0
    for i in 0..length {
      noise += (rng.float() - 0.5 - noise) * 0.3
      samples.push(F32(noise * (-6.0 * F64(i) / F64(length)).exp()))
    }

    buffer.copy_to_channel(Float32Array(samples), channel)
  }

  buffer
}
