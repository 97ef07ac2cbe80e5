// The keyboard's shortcuts.
import widgets/shortcuts { Command }
import ./instrument { Instrument, instruments }
import ./play

pub type Action = faster | slower | hand_over | hush | pick_up(Instrument)

pub const commands = list_commands()

fn list_commands() -> List<Command<Action>> {
  var all: List<Command<Action>> = [
    Command { id: :faster, label: "Start swinging, or go a note faster", keys: "up" },
    Command { id: :slower, label: "Go a note slower, or stop", keys: "down" },
    Command { id: :hand_over, label: "Hand the swing to a friend", keys: "h" },
    Command { id: :hush, label: "Stop all the friends", keys: "x" },
  ]
  for i, instrument in instruments {
    all.push(Command { id: :pick_up(instrument), label: instrument.title(), keys: "{i + 1}" })
  }

  all
}

pub fn perform(action: Action) {
  match action {
    :faster => play.speed_up()
    :slower => play.slow_down()
    :hand_over => play.offer()
    :hush => play.hush()
    :pick_up(instrument) => play.pick_up(instrument)
  }
}
