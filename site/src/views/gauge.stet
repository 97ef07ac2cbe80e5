// What the swing in her hand is doing: the note that a tube has reached, or how far a cord is
// wound.
import ../air { Airspeed }
import ../instrument { Sound }
import ../notes { notes_of }
import ../slat { Cord }
import ../stars
import ../tube { Tube, highest_harmonic, lowest_harmonic }
import ../whirl { Whirl }
import ./swung { color_of }

pub view Gauge(whirl: Whirl) {
  <div class="gauge" style.color={color_of(whirl.instrument)}>
    if whirl.instrument is :tube(tube) {
      <Ladder tube={tube} airspeed={whirl.airspeed} sound={whirl.sound()}/>
    }
    if whirl.cord is some(cord) {
      <Winding cord={cord} is_growling={whirl.sound() is not none}/>
    }
    <p class="readout">
      <span id="airspeed">"Airspeed {(F64(whirl.airspeed / 10) / 10.0).to_fixed(1)} m/s"</span>
      <span id="sound">{describe(whirl)}</span>
    </p>
  </div>
}

fn describe(whirl: Whirl) -> Text {
  match (whirl.sound(), whirl.cord) {
    (some(:note(note)), _) => "Harmonic {note.harmonic} · {note.hertz()} Hz"
    (some(:growl(_)), some(cord)) => "Growling · {cord.hertz().to_fixed(0)} Hz"
    else => "Silent"
  }
}

// The rungs are one harmonic's airspeed each, so the needle is over the one that's sounding, or
// just short of it while that note holds on.
view Ladder(tube: Tube, airspeed: Airspeed, sound: Sound?) {
  live percent =
    min(100.0 * F64(airspeed) / F64((highest_harmonic + 1) * tube.airspeed_per_harmonic), 100.0)

  <div class="track">
    <ol class="ladder" aria-label="Notes">
      <li class="quiet" style.flex-grow={lowest_harmonic} aria-current={sound is none}>"silent"</li>
      for note in notes_of(tube) key note.harmonic {
        <li class.needed={stars.is_needed(:note(note))} aria-current={sound == Sound.note(note)}>
          <span>{note.label()}</span>
        </li>
      }
    </ol>
    <Needle percent={@percent}/>
  </div>
}

view Winding(cord: Cord, is_growling: Bool) {
  live percent = 50.0 + 50.0 * cord.winding()
  live is_forward = cord.way == :forward

  <div class="track winding">
    <div
      class="twist"
      style.left="{min(@percent, 50.0).round_to(1)}%"
      style.width="{(@percent - 50.0).abs().round_to(1)}%"
    ></div>
    <span>"tight"</span>
    <b id="spin">
      if not is_growling { "cord" } else if @is_forward { "spinning →" } else { "← spinning" }
    </b>
    <span>"tight"</span>
    <Needle percent={@percent}/>
  </div>
}

view Needle(percent: F64) {
  <div class="needle" style.left="{percent.round_to(1)}%"></div>
}
