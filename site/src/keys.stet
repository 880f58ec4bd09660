// The keyboard's shortcuts.
import widgets/shortcuts
import ./game

pub type Command = cut | keep | undo | redo

pub const commands: List<shortcuts.Command<Command>> = [
  shortcuts.Command { id: Command.cut, label: "Pick up the scissors", keys: "c" },
  shortcuts.Command { id: Command.keep, label: "Pick up the pencil", keys: "k" },
  shortcuts.Command { id: Command.undo, label: "Undo", keys: "mod+z" },
  shortcuts.Command { id: Command.redo, label: "Redo", keys: "mod+shift+z" },
]

var listener = shortcuts.Listener()

pub fn press(event: KeyEvent) {
  command = @listener.press(event, commands) else return
  match command {
    :cut => game.pick_up(:scissors)
    :keep => game.pick_up(:pencil)
    :undo => game.undo_step()
    :redo => game.redo_step()
  }
}
