// The keys that work at the desk.
import widgets/shortcuts { Command }
import ./office
import ./rules/signs { Side }

type Intent = file(Side) | pause | resume

const while_filing: List<Command<Intent>> = [
  Command { id: :file(:left), label: "File left", keys: "left" },
  Command { id: :file(:left), label: "File left", keys: "f" },
  Command { id: :file(:right), label: "File right", keys: "right" },
  Command { id: :file(:right), label: "File right", keys: "j" },
  Command { id: :pause, label: "Pause", keys: "escape" },
]

const while_waiting: List<Command<Intent>> = [
  Command { id: :resume, label: "Ready", keys: "space" },
]

var listener = shortcuts.Listener()

pub fn press(event: KeyEvent) {
  sitting = office.sitting else return
  if sitting.phase == :finished { return }
  commands = if sitting.is_running() { while_filing } else { while_waiting }
  intent = @listener.press(event, commands) else return

  // A key that's held down mustn't answer the next sign too.
  if event.repeat { return }
  match intent {
    :file(tray) => office.file(tray, event.time_stamp)
    :pause => office.pause()
    :resume => office.resume()
  }
}
