// What becomes of a save from an earlier version of the page. The saves are in saves.tests.
import test_tabs { css }
import ./player {
  cast, found, news, open_lobby, open_show, opening_night, other_shows, rating, read_list, shadows,
  stars_in_lobby,
}
import ./saves {
  other_shows_before_repertoires, season_before_repertoires, store_save, stored_save,
  theaters_row_before_lasting_reveals,
}

with test_tabs

test "a reveal that an earlier version saved outlasts a move in another show, and clearing" {
  set_time_limit(120s)
  tab = open_show("gem-metal-weather-2")
  store_save(tab, theaters_row_before_lasting_reveals(has_peeked: true, stars: 0))
  tab.press("a")
  for label in ["All shows", "Raise the curtain", "Clear the stage"] { tab.click(label) }

  cast(tab, ["CRANE", "RAKE", "DATE"])
  expect rating(tab) == "0 of 3 stars" and stars_in_lobby(tab) == "0 of 36 stars"
}

test "a row from an earlier version is found once its show is opened, if it still earns stars" {
  set_time_limit(120s)
  tab = open_lobby()
  store_save(tab, season_before_repertoires(9))
  for label in [css("li a", showing: "Opening Night"), "Clear the stage"] { tab.click(label) }

  tab.reload()
  expect found(tab) == "1 of 135" and read_list(tab) == ["WREN WRENCH LEMON, LWREMONCH, 2"]
  for label in ["All shows", css("li a", showing: "The Spice Route")] { tab.click(label) }

  expect found(tab) == "0 of 2" and stars_in_lobby(tab) == "6 of 36 stars"
}

test "a row that an earlier version saves while the show is open is found too" {
  set_time_limit(120s)
  tab = opening_night()
  store_save(tab, season_before_repertoires(9), is_heard: each(true, false))
  for _ in 0..2 { tab.click("Clear the stage") }

  expect found(tab) == "1 of 135" and news(tab) == ""
}

test "a saved draft that's set aside finds nothing, and opening its show writes nothing" {
  tab = opening_night()
  store_save(tab, season_before_repertoires(10))
  tab.reload()
  expect found(tab) == "0 of 135" and stored_save(tab) == season_before_repertoires(10)
}

test "counting an earlier version's row doesn't move its show, and like shows differ" {
  set_time_limit(120s)
  tab = open_show("flower-tree-bird-2")
  store_save(tab, other_shows_before_repertoires())
  for code in ["tree-flower-bird-0", "flower-tree-bird-2"] {
    tab.visit("/?show={code}")
    tab.press("a")
  }

  tab.visit("/?show=flower-tree-bird-0")
  tab.click("All shows")
  expect other_shows(tab) == [
    "tree flower bird, 0 spare stands, 0",
    "flower tree bird, 1 spare stand, 0",
    "flower tree bird, 0 spare stands, 1 found · Full house, 3",
  ]
}

test "an earlier version's show can be removed, and its row still counts as a find" {
  set_time_limit(120s)
  tab = open_lobby()
  store_save(tab, other_shows_before_repertoires())
  tab.click("Remove flower, tree and bird, 0 spare stands")
  expect other_shows(tab) == ["flower tree bird, 1 spare stand, 0"]
  tab.visit("/?show=flower-tree-bird-0")
  expect shadows(tab) == ["nothing", "nothing", "nothing"] and found(tab) == "1 of 1"
}
