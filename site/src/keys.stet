// The keyboard's shortcuts.
import widgets/shortcuts
import ./game
import ./hints
import ./trials

pub type Command = cut | keep | hint | undo | redo

pub const commands: List<shortcuts.Command<Command>> = [
  shortcuts.Command { id: Command.cut, label: "Pick up the scissors", keys: "c" },
  shortcuts.Command { id: Command.keep, label: "Pick up the pencil", keys: "k" },
  shortcuts.Command { id: Command.hint, label: "Get a hint, or follow it", keys: "h" },
  shortcuts.Command { id: Command.undo, label: "Undo", keys: "mod+z" },
  shortcuts.Command { id: Command.redo, label: "Redo", keys: "mod+shift+z" },
]

var listener = shortcuts.Listener()

pub fn press(event: KeyEvent) {
  // A trial's dialog keeps its keys to itself, but only while it has the focus.
  if trials.shown is not none { return }
  command = @listener.press(event, commands) else return
  match command {
    :cut => game.pick_up(:scissors)
    :keep => game.pick_up(:pencil)
    :hint => hints.press()
    :undo => game.undo_step()
    :redo => game.redo_step()
  }
}
