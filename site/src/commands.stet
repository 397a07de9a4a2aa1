// The keys that work during a show.
import widgets/shortcuts { Command }
import ./dialogs
import ./focus { keep_focus }
import ./game
import ./rules/spelling { Letter }

pub type Order = undo | redo | remove_last | help

pub const all: List<Command<Order>> = [
  Command { id: :remove_last, label: "Remove the last glass", keys: "backspace" },
  Command { id: :undo, label: "Undo", keys: "mod+z" },
  Command { id: :redo, label: "Redo", keys: "mod+shift+z" },
  Command { id: :help, label: "How to play", keys: "?" },
]

var listener = shortcuts.Listener()

fn obey(order: Order) {
  match order {
    :undo => game.step_back()
    :redo => game.step_forward()
    :remove_last => game.remove_last()
    :help => dialogs.open_help()
  }
}

pub fn hear(event: KeyEvent) {
  if @listener.press(event, all) is some(order) { return keep_focus(() => obey(order)) }
  if typed_letter(event) is some(letter) {
    event.prevent_default()
    game.make(:type_letter(letter))
  }
}

fn typed_letter(event: KeyEvent) -> Letter? {
  if event.key.size != 1 or event.ctrl or event.meta or event.alt or event.repeat { return none }
  Letter.of(event.key.upper_ascii()[0])
}
