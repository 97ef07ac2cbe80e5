// What can be swung, and the sounds that it can make.
import ./notes { Note, notes_of }
import ./slat { Slat }
import ./tube { Harmonic, Tube }

pub type Instrument = tube(Tube) | slat(Slat)

pub type Sound = note(Note) | growl(Slat)

// A slat has no notes to aim for, so each level of the keys adds this much airspeed.
const slat_airspeed_per_level = 350

pub const instruments: List<Instrument> = [
  :tube(:long), :tube(:middle), :tube(:short), :slat(:bull), :slat(:hornet),
]

pub table Instrument.title(self) -> Str {
  :tube(:long)   => "Long tube"
  :tube(:middle) => "Middle tube"
  :tube(:short)  => "Short tube"
  :slat(:bull)   => "Bull"
  :slat(:hornet) => "Hornet"
}

pub fn Sound.label(self) -> Text {
  if self is :note(note) { note.label() } else { "growl" }
}

pub fn Sound.instrument(self) -> Instrument {
  match self {
    :note(note) => :tube(note.tube)
    :growl(slat) => :slat(slat)
  }
}

pub fn Instrument.centimeters(self) -> Int {
  match self {
    :tube(tube) => tube.centimeters
    :slat(slat) => slat.centimeters
  }
}

// The radians a second that put the airspeed in the middle of a note, halfway between its threshold
// and the next. The keys stir at this rate, and the firefly shows it.
pub fn Instrument.rate_for(self, level: Harmonic) -> F64 {
  per_level = if self is :tube(tube) { tube.airspeed_per_harmonic } else { slat_airspeed_per_level }
  (F64(level) + 0.5) * F64(per_level) / F64(@centimeters())
}

pub fn Instrument.sounds(self) -> List<Sound> {
  match self {
    :tube(tube) => notes_of(tube).map(note => Sound.note(note))
    :slat(slat) => [:growl(slat)]
  }
}
