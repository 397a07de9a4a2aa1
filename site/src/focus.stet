// Where the focus goes when a key removes its glass.
import ./game

// Takes a key's step. If that removes the glass that has the focus, the focus goes to the × that
// takes its place, or else to the last ×, or else to Undo.
pub fn keep_focus(step: fn()) {
  stand = focused_stand() else return step()
  id = game.draft.row.glasses[stand].id
  step()
  glasses = game.draft.row.glasses
  if glasses.is_empty() {
    Window.focus("undo")
  } else if not glasses.any(glass => glass.id == id) {
    Window.focus_match(".rack .remove", min(stand, glasses.size - 1))
  }
}

fn focused_stand() -> Int? {
  glasses = game.draft.row.glasses

  // The verdict's buttons go when the last glass does.
  if game.is_solved and not Window.find(".prompter :focus", "").is_empty() {
    return glasses.size - 1
  }

  (id, _) = try Window.find(".rack li:focus-within .controls", "data-glass").first()
  glasses.find_where(glass => glass.id == id.to_int())
}
