// The buttons that choose an instrument.
import ../instrument { Instrument, instruments }
import ../notes { notes_of }
import ../play
import ../slat { Cord }
import ../stars
import ./swung { SlatShape, TubeShape, color_of }
import ./tap_button { TapButton }

pub view Rack() {
  <div class="rack" role="group" aria-label="Instruments">
    for i, instrument in instruments key instrument.title() {
      <TapButton
        class="plain"
        class.needed={instrument.sounds().any(sound => stars.is_needed(sound))}
        style.color={color_of(instrument)}
        aria-label={instrument.title()}
        data-tip={tip_for(instrument)}
        data-tip-keys="{i + 1}"
        aria-pressed={instrument == play.instrument}
        on.press={play.pick_up(instrument)}
      >
        <Thumbnail instrument={instrument}/>
        <span>{instrument.title().strip_suffix(" tube") else instrument.title()}</span>
      </TapButton>
    }
  </div>
}

fn tip_for(instrument: Instrument) -> Text {
  match instrument {
    :tube(tube) => notes_of(tube).map(note => note.label()).join(" ")
    :slat(:bull) => "A deep growl"
    :slat(:hornet) => "A high buzz"
  }
}

view Thumbnail(instrument: Instrument) {
  live length = F64(instrument.centimeters()) * if instrument is :tube(_) { 0.66 } else { 0.78 }

  <svg viewBox="-70 -48 140 96" aria-hidden="true">
    <g transform="rotate(-30) translate({-@length / 2.0} -4)">
      match instrument {
        :tube(_) => <TubeShape length={@length} bow={22.0}/>
        :slat(slat) => <SlatShape length={@length} cord={Cord(slat)}/>
      }
    </g>
  </svg>
}
