// The keys that work anywhere on the page. The map has its own too, for when it has the focus.
import widgets/shortcuts { Command, Listener }
import ./calendar
import ./pencil
import ./sound_switch

pub type Action = earlier | later | run_years | sound | undo | stop_sketching | help

pub const commands: List<Command<Action>> = [
  Command { id: :earlier, label: "A year earlier", keys: "," },
  Command { id: :later, label: "A year later", keys: "." },
  Command { id: :run_years, label: "Run or stop the years", keys: "p" },
  Command { id: :sound, label: "Sound on or off", keys: "m" },
  Command { id: :undo, label: "Undo a stroke", keys: "mod+z" },
  Command { id: :stop_sketching, label: "Stop sketching", keys: "escape" },
  Command { id: :help, label: "How to play", keys: "?" },
]

pub var shows_help = false
var keyboard = Listener()

pub fn show_help(is_shown: Bool) { @shows_help = is_shown }

pub fn press(event: KeyEvent) {
  chosen = @keyboard.press(event, commands) else return
  match chosen {
    :earlier => calendar.turn_by(-1)
    :later => calendar.turn_by(1)
    :run_years => calendar.toggle_running()
    :sound => sound_switch.toggle()
    :undo => pencil.undo()
    :stop_sketching => pencil.put_down()
    :help => show_help(true)
  }
}
