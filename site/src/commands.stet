// The keys that work during a show.
import widgets/shortcuts { Command }
import ./game
import ./rules/spelling { Letter }

pub type Order = undo | redo | remove_last | help

pub const all: List<Command<Order>> = [
  Command { id: :remove_last, label: "Remove the last glass", keys: "backspace" },
  Command { id: :undo, label: "Undo", keys: "mod+z" },
  Command { id: :redo, label: "Redo", keys: "mod+shift+z" },
  Command { id: :help, label: "How to play", keys: "?" },
]

var listener = shortcuts.Listener()
pub var is_help_open = false
pub var is_repertoire_open = false

pub fn close_help() { @is_help_open = false }

pub fn open_repertoire() { @is_repertoire_open = true }
pub fn close_repertoire() { @is_repertoire_open = false }

pub fn obey(order: Order) {
  match order {
    :undo => game.step_back()
    :redo => game.step_forward()
    :remove_last => game.remove_last()
    :help => @is_help_open = true
  }
}

pub fn hear(event: KeyEvent) {
  if @listener.press(event, all) is some(order) { return keep_focus(() => obey(order)) }
  if typed_letter(event) is some(letter) {
    event.prevent_default()
    game.make(:type_letter(letter))
  }
}

// Takes a key's step. If that removes the glass that has the focus, the focus goes to the × that
// takes its place, or else to the last ×, or else to Undo.
pub fn keep_focus(step: fn()) {
  stand = focused_stand() else return step()
  id = game.draft.row.glasses[stand].id
  step()
  glasses = game.draft.row.glasses
  if glasses.is_empty() {
    Window.focus("undo")
  } else if not glasses.any(glass => glass.id == id) {
    Window.focus_match(".rack .remove", min(stand, glasses.size - 1))
  }
}

fn focused_stand() -> Int? {
  glasses = game.draft.row.glasses

  // The verdict's buttons go when the last glass does.
  if game.is_solved and not Window.find(".prompter :focus", "").is_empty() {
    return glasses.size - 1
  }

  (id, _) = try Window.find(".rack li:focus-within .controls", "data-glass").first()
  glasses.find_where(glass => glass.id == id.to_int())
}

fn typed_letter(event: KeyEvent) -> Letter? {
  if event.key.size != 1 or event.ctrl or event.meta or event.alt or event.repeat { return none }
  Letter.of(event.key.upper_ascii()[0])
}
