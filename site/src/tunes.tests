import ./instrument { instruments }

fn written(tune: Tune) -> Text {
  "{tune.title} ({tune.played_on}): {tune.steps().map(step => step.label()).join(", ")}"
}

test written {
  :first_steps => "First steps (short tube): C4, G4, C5, G4, C4"
  :hill_call   => "Hill call (long tube): F3, F4, C4, A4, F4"
  :taps        => "Taps (short tube): G4, C5, G4, C5, E5, C5, E5, G5, E5, C5, G4, C5"
  :piper       => "Piper (middle tube): give G3, give D4, G4, B4, D5, B4, G4"
  :storm       => "Storm (slats and short tube): wind Bull, wind Bull, give Bull, wind Hornet, E5, C5, G4, C4"
}

fn able(step: Step) -> Text {
  instruments.filter(it => step.sound_on(it) is not none).map(it => it.title()).join(", ")
}

test able {
  :hold(c4)            => "Long tube, Short tube"
  :hold(g4)            => "Middle tube, Short tube"
  :hold(f4)            => "Long tube"
  :give(:note(g3))     => "Middle tube"
  :give(:growl(:bull)) => "Bull"
  :wind(:hornet)       => "Hornet"
}

test "every step of every tune can be done on some instrument" {
  for step in each(Tune.all).steps() { expect able(step) != "" }
}
