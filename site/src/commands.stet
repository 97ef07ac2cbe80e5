// The keyboard's shortcuts.
import widgets/shortcuts { Command }
import ./instrument { Instrument, instruments }
import ./play

pub type Action = faster | slower | hand_over | hush | pick_up(Instrument)

pub const commands = list_commands()

fn list_commands() -> List<Command<Action>> {
  var all: List<Command<Action>> = [
    Command { id: :faster, label: "Start swinging, or go a note faster", keys: "up" },
    Command { id: :slower, label: "Go a note slower, or stop", keys: "down" },
    Command { id: :hand_over, label: "Hand the swing to a friend", keys: "h" },
    Command { id: :hush, label: "Stop all the friends", keys: "x" },
  ]
  for i, instrument in instruments {
    all.push(Command { id: :pick_up(instrument), label: instrument.title(), keys: "{i + 1}" })
  }

  all
}

// A key that's held down repeats, but one press of H is only one offer.
pub fn perform(action: Action, is_repeat: Bool) {
  claim if is_repeat { play.offer never called }

  match action {
    :faster => play.speed_up()
    :slower => play.slow_down()
    :hand_over => if not is_repeat { play.offer() }
    :hush => play.hush()
    :pick_up(instrument) => play.pick_up(instrument)
  }
}
