// What a reveal costs, and that it counts for good.
import test_tabs { css }
import ./player {
  build, cast, news, open_show, opening_night, prompt, rating, reveal_row, stars_in_lobby,
}
import ./rules/drafts { Draft }
import ./rules/program { season }
import ./rules/shows { Show }
import ./saves {
  SavedShow, store_save, store_shows, stored_save, theaters_row_before_lasting_reveals,
}

with test_tabs

// This is the trio that Opening Night reveals, with its glass in another order.
const copied_row = "Cr Db Rrg Argb Kg Nr Tb Ergb"

test "a revealed trio is accepted with no stars after Undo, clearing and a reload" {
  set_time_limit(120s)
  tab = opening_night()
  reveal_row(tab)
  for label in ["Undo", "Clear the stage"] { tab.click(label) }

  tab.reload()
  build(tab, copied_row)
  expect rating(tab) == "0 of 3 stars" and tab.is_visible("Next show")
  expect prompt(tab).ends_with("For stars, clear the stage and try another trio.")
  expect stars_in_lobby(tab) == "0 of 36 stars"

  for label in ["Raise the curtain", "Clear the stage"] { tab.click(label) }

  build(tab, "Cr Gb Rrgb Argb Nr Kg Pb Ergb")
  expect rating(tab) == "3 of 3 stars" and stars_in_lobby(tab) == "3 of 36 stars"
}

test "a trio that one tab has revealed earns nothing in another" {
  set_time_limit(120s)
  (tab, other) = (opening_night(), opening_night())
  reveal_row(tab)
  tab.click("Clear the stage")
  build(other, copied_row)
  expect rating(other) == "0 of 3 stars" and stars_in_lobby(other) == "0 of 36 stars"
}

test "a reveal is saved even if the theater's row was already on the stage" {
  tab = opening_night()
  store_save(tab, theaters_row_before_lasting_reveals(has_peeked: false, stars: 3))
  expect rating(tab) == "3 of 3 stars"
  for label in ["Hint", "Reveal"] { tab.click(label) }

  tab.reload()
  expect rating(tab) == "0 of 3 stars" and stars_in_lobby(tab) == "3 of 36 stars"
}

test "a reveal counts in a tab that was frozen when it was saved" {
  set_time_limit(120s)
  tab = opening_night()
  store_shows(tab, [SavedShow { code: "bird-tool-fruit-1", is_revealed: true }], is_heard: false)
  cast(tab, ["CRANE", "RAKE", "DATE"])
  expect rating(tab) == "0 of 3 stars" and stars_in_lobby(tab) == "0 of 36 stars"
}

test "where no other trio fits, the verdict suggests none, and earlier stars are kept" {
  set_time_limit(120s)
  tab = open_show("flower-tree-bird-0")
  cast(tab, ["ASTER", "TERN", "ASPEN"])
  expect rating(tab) == "3 of 3 stars"
  tab.click("Hint")
  expect tab.has_text(css("dialog"), "No other trio fits.")
  tab.click("Reveal")
  expect prompt(tab) == "That’s the theater’s answer. It’s been revealed, so it earns no stars."
  expect (stored_save(tab) else "").contains(`"stars":3,"is_revealed":true`)
}

test "another trio earns what the question said that it could" {
  set_time_limit(120s)
  tab = open_show("flower-tree-bird-2")
  for label in ["ASTER", "ASPEN", "TERN", "Hint"] { tab.click(label) }

  expect tab.has_text(css("dialog"), "Another trio can earn two stars at most.")
  for label in ["Reveal", "Clear the stage"] { tab.click(label) }

  build(tab, "Lr Ir Lrgb Argb Rgb Crg Hg Kb")
  expect rating(tab) == "2 of 3 stars" and stars_in_lobby(tab) == "2 of 36 stars"
}

test "after a reveal, the verdict points only to a row that would earn more" {
  set_time_limit(120s)
  tab = open_show("flower-tree-bird-2")
  reveal_row(tab)
  tab.click("Clear the stage")
  build(tab, "Lrgb Ir Lr Argb Rgb Crg Hg Kb")
  expect prompt(tab) == "Well cast! That’s 14 letters from 8 stands. Nothing can now earn more."
  expect rating(tab) == "2 of 3 stars" and news(tab) == "A new trio: 1 of 38."
  tab.click("Clear the stage")
  build(tab, "Lr Lgb Ir Lr Argb Rgb Crg Hg Kb")
  expect prompt(tab) == "Well cast! That’s 14 letters from 9 stands. It can be done with 8."
  expect rating(tab) == "1 of 3 stars" and news(tab) == "Already found: 1 of 38."
}
