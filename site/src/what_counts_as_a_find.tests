// Which rows join the repertoire, and what the verdict says of them.
import test_tabs { css }
import ./player {
  build, cast, finds_in_lobby, found, hint_until_asked, news, open_lobby, open_show, opening_night,
  rating, read_list, stars_in_lobby,
}
import ./rules/drafts { Draft }
import ./rules/notation { row_of }
import ./rules/program { season }
import ./rules/shows { Show }
import ./saves { SavedShow, store_shows }

with test_tabs

test "the verdict says whether a trio is new, shorter or already found" {
  set_time_limit(120s)
  tab = opening_night()
  build(tab, "Cr Gb Rrgb Argb Nr Kg Pb Erg Eb")
  expect news(tab) == "A new trio: 1 of 135." and rating(tab) == "2 of 3 stars"
  tab.click("E on stand 8 blocks blue")
  expect news(tab) == ""
  tab.click("Remove E on stand 9")
  expect news(tab) == "Shorter than before: 1 of 135." and rating(tab) == "3 of 3 stars"
  tab.click("Clear the stage")
  build(tab, "Gb Cr Rrgb Argb Pb Kg Nr Ergb")
  expect news(tab) == "Already found: 1 of 135." and found(tab) == "1 of 135"
  expect read_list(tab) == ["CRANE RAKE GRAPE, CGRANKPE, 3"]
}

test "a find outlasts Undo, and isn't new a second time" {
  set_time_limit(120s)
  tab = opening_night()
  cast(tab, ["WREN", "WRENCH", "LEMON"])
  tab.click("Undo")
  expect found(tab) == "1 of 135" and news(tab) == ""
  tab.click("Redo")
  expect news(tab) == "Already found: 1 of 135."
}

test "a trio that was found before its reveal keeps its row and stars" {
  set_time_limit(120s)
  tab = opening_night()
  build(tab, "Cr Db Rrg Argb Kg Nr Tb Erg Eb")
  hint_until_asked(tab)
  expect not tab.has_text(css("dialog"), "full house")
  tab.click("Reveal")
  expect news(tab) == "Already found: 1 of 135." and rating(tab) == "0 of 3 stars"
  expect read_list(tab) == ["CRANE RAKE DATE, CDRAKNTEE, 2"]
  expect stars_in_lobby(tab) == "2 of 36 stars"
}

test "a reveal of a trio that hasn't been found warns, and finds nothing" {
  set_time_limit(120s)
  tab = opening_night()
  hint_until_asked(tab)
  expect tab.has_text(css("dialog"), "a reveal rules out a full house")
  for label in ["Reveal", "Undo", "Redo"] { tab.click(label) }

  expect found(tab) == "0 of 135" and news(tab) == ""
}

test "two tabs fill one repertoire, and a full house outlasts a reveal" {
  set_time_limit(120s)
  (tab, other) = (open_show("spice-city-boat-0"), open_show("spice-city-boat-0"))
  cast(tab, ["ANISE", "CAIRO", "CANOE"])
  expect news(tab) == "A new trio: 1 of 2."
  tab.click("Clear the stage")
  cast(other, ["ANISE", "HANOI", "CANOE"])
  expect news(other) == "A new trio: 2 of 2. Full house!"
  expect news(tab) == "Already found: 2 of 2. Full house!"
  lobby = open_lobby()
  expect finds_in_lobby(lobby, 12) == "2 found · Full house"
  hint_until_asked(tab)
  tab.click("Reveal")
  expect finds_in_lobby(lobby, 12) == "2 found · Full house"
  for it in [tab, other] {
    expect found(it) == "2 of 2" and news(it) == "Already found: 2 of 2. Full house!"
  }
}

test "a tab that was frozen keeps the finds that it hadn't heard of" {
  set_time_limit(120s)
  tab = opening_night()
  finds: List<Text> = ["Cr Gb Rrgb Argb Nr Kg Pb Ergb"]
  store_shows(tab, [SavedShow { code: "bird-tool-fruit-1", stars: 3, finds }], is_heard: false)
  cast(tab, ["WREN", "WRENCH", "LEMON"])
  expect news(tab) == "A new trio: 2 of 135."
}
