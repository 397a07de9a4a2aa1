// Saving across reloads and tabs, and saves that are damaged.
import test_tabs { css }
import ./player { cast, open_lobby, open_show, opening_night, rating, reveal_row, shadows }
import ./saves { stars_before_lasting_reveals, store_save, stored_save }

with test_tabs

test "a half-built row outlasts a reload" {
  tab = opening_night()
  cast(tab, ["CRANE", "RAKE"])
  tab.click("PLUM")
  tab.reload()
  expect shadows(tab) == ["CRANE", "RAKE", "nothing"]
  expect tab.texts(css(".answer[aria-pressed=true]")) == ["CRANE", "RAKE", "PLUM"]
}

test "the best stars are kept, whatever another tab does to the same show" {
  set_time_limit(120s)
  (tab, other) = (opening_night(), opening_night())
  cast(tab, ["WREN", "WRENCH"])
  for label in ["CROW", "Undo"] { other.click(label) }

  cast(tab, ["LEMON"])
  other.click("Clear the stage")
  tab.click("All shows")
  expect tab.texts(css("h2")) == ["The season 2 of 36 stars"]
  expect tab.count(css("li:first-child .earned")) == 2 and tab.count(css(".earned")) == 2
  tab.click("Play on")
  expect tab.texts(css("h1")) == ["The Gold Rush"]
}

test "a longer row doesn't lower stars that this tab hasn't yet heard of" {
  tab = opening_night()
  store_save(tab, stars_before_lasting_reveals, is_heard: false)
  cast(tab, ["WREN", "WRENCH", "LEMON"])
  expect rating(tab) == "2 of 3 stars"
  tab.visit("/")
  expect tab.texts(css("h2")) == ["The season 4 of 36 stars"]
}

test "a refused move leaves what's saved as it was, even if another tab saved it" {
  (tab, other) = (opening_night(), opening_night())
  tab.click("WREN")
  other.click("RAKE")
  before = stored_save(tab)
  tab.click("W on stand 1 blocks red")
  expect stored_save(tab) == before
  tab.click("W on stand 1 blocks blue")
  expect stored_save(tab) != before
}

test "a revealed row earns nothing, even after a reload and a change back and forth" {
  tab = opening_night()
  reveal_row(tab)
  tab.reload()
  for _ in 0..2 { tab.click("C on stand 1 blocks blue") }

  expect rating(tab) == "0 of 3 stars"
  tab.click("All shows")
  expect tab.texts(css("h2")) == ["The season 0 of 36 stars"]
}

test "a saved row with the wrong number of stands is set aside" {
  stands = each(2, 20)
  tab = opening_night()
  tab.click("WREN")
  text = stored_save(tab) else ""
  store_save(tab, text.replace(`"stands":9`, `"stands":` + "{stands}"))
  tab.reload()
  expect shadows(tab)[0] == "nothing"
}

test "a move in a tab that was left open doesn't erase the row that another has built" {
  set_time_limit(120s)
  (tab, forgotten) = (opening_night(), opening_night())
  cast(tab, ["CRANE", "RAKE"])
  tab.close()
  forgotten.click("GRAPE")
  forgotten.reload()
  expect shadows(forgotten) == ["CRANE", "RAKE", "nothing"]
}

test "a tab that missed a save catches up in place of its next step, and can undo that" {
  control = each("Remove N on stand 4", "CROW", "Undo")
  tab = opening_night()
  tab.click("WREN")
  store_save(tab, stars_before_lasting_reveals, is_heard: false)
  tab.click(control)
  expect stored_save(tab) == stars_before_lasting_reveals
  expect shadows(tab)[0] == "nothing"
  tab.click("Undo")
  expect shadows(tab)[0] == "WREN"
}

test "a tab that's in the lobby or at another show is left as it is" {
  (tab, lobby, other) = (opening_night(), open_lobby(), open_show("gem-metal-weather-2"))
  other.press("a")
  tab.press("b")
  expect shadows(tab)[0] == "B" and shadows(other)[0] == "A"
  lobby.click("Raise the curtain")
  expect shadows(lobby)[0] == "B"
}

test "one damaged row doesn't cost the season its stars" {
  tab = open_lobby()
  damaged = stars_before_lasting_reveals.replace(`[]}},"stars":1`, `[7]}},"stars":1`)
  expect damaged != stars_before_lasting_reveals
  store_save(tab, damaged)
  tab.reload()
  expect not tab.is_visible(loss_notice)
  tab.click("Tonight’s show")
  tab.press("a")
  expect tab.stored(:local, "progress.replaced") == damaged
  tab.visit("/")
  expect tab.texts(css("h2")) == ["The season 4 of 36 stars", "Other shows"]
}

const loss_notice = "Your saved progress couldn’t be read, so the season starts afresh."

test "the lobby says when what's saved can't be read, until a new move is saved" {
  set_time_limit(120s)
  tab = open_lobby()
  expect not tab.is_visible(loss_notice)
  store_save(tab, "oops")
  tab.reload()
  expect tab.is_visible(loss_notice)

  for label in ["Raise the curtain", "WREN"] { tab.click(label) }

  tab.reload()
  expect shadows(tab)[0] == "WREN"
  tab.click("All shows")
  expect not tab.is_visible(loss_notice)
}

type Discovery = on_loading | on_hearing | at_a_move

test "the player is told once of a total loss, whatever it is and however it's found" {
  set_time_limit(120s)
  (junk, discovery) = each(
    (`{"shows":{"bird-tool`, Discovery.on_loading),
    ("", Discovery.on_loading),
    (`{}`, Discovery.on_hearing),
    (`{"shows":{"bird-tool-fruit-1":7}}`, Discovery.on_hearing),
    (`{"shows":null}`, Discovery.at_a_move),
    ("[7]", Discovery.at_a_move),
  )
  tab = opening_night()
  store_save(tab, junk, is_heard: discovery == :on_hearing)
  if discovery == :on_loading { tab.reload() }
  expect tab.is_visible(loss_notice) == (discovery != :at_a_move)
  tab.press("a")
  expect tab.count(css("[data-kind=warning]"), showing: loss_notice) == 1 and shadows(tab)[0] == "A"
  if junk != "" { expect tab.stored(:local, "progress.unread") == junk }
}
