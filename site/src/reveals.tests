import test_tabs
import ./player { build, give_up, opening_night, rating, stars_in_lobby }

with test_tabs

// This is the trio that Opening Night reveals, with its glass in another order.
const copied_row = "Cr Db Rrg Argb Kg Nr Tb Ergb"

test "a revealed trio is accepted with no stars after Undo, clearing and a reload" {
  set_time_limit(120s)
  tab = opening_night()
  give_up(tab)
  for label in ["Undo", "Clear the stage"] { tab.click(label) }

  tab.reload()
  build(tab, copied_row)
  expect rating(tab) == "0 of 3 stars" and tab.is_visible("Next show")
  expect stars_in_lobby(tab) == "0 of 36 stars"

  for label in ["Raise the curtain", "Clear the stage"] { tab.click(label) }

  build(tab, "Cr Gb Rrgb Argb Nr Kg Pb Ergb")
  expect rating(tab) == "3 of 3 stars" and stars_in_lobby(tab) == "3 of 36 stars"
}

test "a trio that one tab has revealed earns nothing in another" {
  set_time_limit(120s)
  (tab, other) = (opening_night(), opening_night())
  give_up(tab)
  tab.click("Clear the stage")
  build(other, copied_row)
  expect rating(other) == "0 of 3 stars" and stars_in_lobby(other) == "0 of 36 stars"
}
