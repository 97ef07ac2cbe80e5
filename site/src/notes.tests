fn labels(tube: Tube) -> Text { notes_of(tube).map(note => note.label()).join(" ") }

test labels {
  :long   => "F3 C4 F4 A4 C5 E♭5 F5"
  :middle => "G3 D4 G4 B4 D5 F5 G5"
  :short  => "C4 G4 C5 E5 G5 B♭5 C6"
}
