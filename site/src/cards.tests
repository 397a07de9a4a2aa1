import test_tabs { css, wait }
import ./audience { read_glass, read_wall }
import ./player { cast, opening_night, prompt, shadows, tile }

with test_tabs

test "a second word is shown what it can share, and its tiles merge it in" {
  set_time_limit(120s)
  tab = opening_night()
  tab.click("CRANE")
  expect shadows(tab) == ["CRANE", "nothing", "nothing"]
  expect tab.texts(css(".caption")) == ["CRANE", "green lamp", "blue lamp"]
  expect tab.texts(css("[aria-label=ORANGE] .shared")) == ["R", "A", "N", "E"]
  expect tab.count(css(".lamp-red .shared")) == 0

  tab.click("RAKE")
  expect tab.texts(css(".tile.missing")) == ["K"]
  tab.double_click(tile("RAKE", 3))
  expect tab.texts(css(".lamp-green .cast")) == ["K"]
  for number in [4, 1, 2] { tab.click(tile("RAKE", number)) }

  wait(2s)
  expect shadows(tab) == ["CRANE", "RAKE", "nothing"]
  expect read_glass(tab, 9) == "CRAKNE..."
  expect read_wall(tab, 9) == ["CRA.NE...", ".RAK.E...", "........."]
}

test "a tenth glass is refused, and the prompter says why" {
  tab = opening_night()
  cast(tab, ["CRANE", "RAKE", "PLUM"])
  expect shadows(tab) == ["CRANE", "RAKE", "PLU"]
  expect prompt(tab)
    == "Every stand is taken. However they’re merged, these three need 10 stands. Change a word."

  tab.click("Put back PLUM")
  expect shadows(tab) == ["CRANE", "RAKE", "nothing"]
  expect prompt(tab).starts_with("Now pick a fruit.")
}

test "of two tiles with the same letter, it's the one that's pressed that lights" {
  tab = opening_night()
  for word in ["CRANE", "APPLE"] { tab.click(word) }

  tab.click(tile("APPLE", 3))
  expect tab.name_of(css(".lamp-blue .cast")) == "P, letter 3 of APPLE, is in its shadow"
  tab.reload()
  for number in [5, 4, 2, 1] { tab.click(tile("APPLE", number)) }

  expect shadows(tab) == ["CRANE", "nothing", "APPLE"]
}
