// The keys that work at the desk.
import widgets/shortcuts { Command }
import ./office
import ./rules/signs { Side }

type Intent = file(Side) | pause

const commands: List<Command<Intent>> = [
  Command { id: :file(:left), label: "File left", keys: "left" },
  Command { id: :file(:left), label: "File left", keys: "f" },
  Command { id: :file(:right), label: "File right", keys: "right" },
  Command { id: :file(:right), label: "File right", keys: "j" },
  Command { id: :pause, label: "Pause", keys: "escape" },
]

var listener = shortcuts.Listener()

pub fn press(event: KeyEvent) {
  if office.sitting?.is_running() != true { return }
  intent = @listener.press(event, commands) else return

  // A key that's held down mustn't answer the next sign too.
  if event.repeat { return }
  match intent {
    :file(tray) => office.file(tray, event.time_stamp)
    :pause => office.pause()
  }
}
