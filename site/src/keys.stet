// The keyboard's shortcuts.
import widgets/shortcuts { Command }
import ./inbox
import ./tools { Tool }

type Deed = pick(Tool) | pause | regrow | undo

const commands: List<Command<Deed>> = Tool.all.map(tool => Command {
  id: Deed.pick(tool),
  label: tool.title,
  keys: tool.shortcut,
})
  + [
    Command { id: Deed.pause, label: "Pause", keys: "p" },
    Command { id: Deed.regrow, label: "Regrow", keys: "r" },
    Command { id: Deed.undo, label: "Undo", keys: "mod+z" },
  ]

var listener = shortcuts.Listener()

pub fn press(event: KeyEvent) {
  deed = @listener.press(event, commands) else return

  // A held R would otherwise push all the earlier work out of Undo.
  if event.repeat and deed != :undo { return }
  match deed {
    :pick(tool) => tools.pick(tool)
    :pause => inbox.pause_or_resume()
    :regrow => inbox.send(:regrow(none))
    :undo => inbox.send(:undo)
  }
}
