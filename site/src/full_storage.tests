// What a tab saves after its storage has been full.
import test_tabs { BrowserTab, open_tab }
import ./player { cast, finds_in_lobby, found, open_show, opening_night, other_shows, shadows }
import ./player { stars_in_lobby }

with test_tabs

fn type_in(tab: BrowserTab, letters: Str) {
  for letter in letters.chars { tab.press("{letter}") }
}

test "once there's room the next move is saved, though another tab has saved first" {
  set_time_limit(120s)
  (tab, other) = (opening_night(), open_show("dog-gem-city-1"))
  tab.press("a")
  tab.set_storage_full(true)
  tab.press("b")
  tab.click("Dismiss")
  tab.set_storage_full(false)
  other.press("x")
  tab.press("c")
  for it in [tab, other] { it.reload() }

  expect shadows(tab)[0] == "ABC" and shadows(other)[0] == "X"
}

test "after another tab has made room by removing shows, stars are saved and the shows are gone" {
  set_time_limit(120s)
  tab = open_show("dog-gem-city-1")
  type_in(tab, "abcdefgh")
  tab.visit("/?show=fish-metal-dance-1")
  type_in(tab, "abcdefgh")
  tab.visit("/?show=bird-tool-fruit-1")
  lobby = open_tab("/")
  lobby.set_frame_rate(4)
  tab.set_storage_full(true)
  tab.press("a")
  tab.click("Dismiss")
  tab.set_storage_full(false)
  lobby.click("Remove dog, gem and city, 1 spare stand")
  lobby.click("Remove fish, metal and dance, 1 spare stand")
  tab.click("Clear the stage")
  cast(tab, ["CRANE", "RAKE", "GRAPE"])
  tab.click("All shows")
  for _ in 0..2 {
    expect tab.is_visible("3 of 36 stars") and finds_in_lobby(tab, 1) == "1 found"
    expect other_shows(tab) == []
    tab.reload()
  }
}

test "stars and a find from while storage was full are saved, though their row has been cleared" {
  set_time_limit(120s)
  (tab, other) = (opening_night(), open_show("dog-gem-city-1"))
  tab.set_storage_full(true)
  cast(tab, ["CRANE", "RAKE", "GRAPE"])
  tab.click("Dismiss")
  tab.set_storage_full(false)
  other.press("x")
  tab.click("Clear the stage")
  for it in [tab, other] { it.reload() }

  expect shadows(tab)[0] == "nothing" and shadows(other)[0] == "X"
  expect found(tab) == "1 of 135" and stars_in_lobby(tab) == "3 of 36 stars"
}
