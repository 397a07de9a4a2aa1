import test_tabs { css }
import ./player { cast, opening_night, shadows }

with test_tabs

test "a half-built row outlasts a reload" {
  tab = opening_night()
  cast(tab, ["CRANE", "RAKE"])
  tab.click("PLUM")
  tab.reload()
  expect shadows(tab) == ["CRANE", "RAKE", "nothing"]
  expect tab.texts(css(".answer[aria-pressed=true]")) == ["CRANE", "RAKE", "PLUM"]
}

test "the best stars are kept, whatever another tab does to the same show" {
  set_time_limit(120s)
  (tab, other) = (opening_night(), opening_night())
  cast(tab, ["WREN", "WRENCH"])
  other.click("CROW")
  cast(tab, ["LEMON"])
  other.click("Clear the stage")
  tab.click("All shows")
  expect tab.texts(css("h2")) == ["The season 2 of 36 stars"]
  expect tab.count(css("li:first-child .earned")) == 2 and tab.count(css(".earned")) == 2
  tab.click("Play on")
  expect tab.texts(css("h1")) == ["The Gold Rush"]
}

test "a revealed row earns nothing, even after a reload and a change back and forth" {
  tab = opening_night()
  for label in ["Hint", "Hint", "Hint", "Reveal"] { tab.click(label) }

  tab.reload()
  for _ in 0..2 { tab.click("C on stand 1 blocks blue") }

  expect tab.name_of(css(".rating")) == "0 of 3 stars"
  tab.click("All shows")
  expect tab.texts(css("h2")) == ["The season 0 of 36 stars"]
}

test "a saved row with the wrong number of stands is set aside" {
  stands = each(2, 20)
  tab = opening_night()
  tab.click("WREN")
  text = tab.stored(:local, "progress") else ""
  tab.store(:local, "progress", text.replace(`"stands":9`, `"stands":` + "{stands}"))
  tab.reload()
  expect shadows(tab)[0] == "nothing"
}

test "the game goes on when nothing can be saved" {
  tab = opening_night()
  tab.set_storage_full(true)
  cast(tab, ["CRANE", "RAKE"])
  expect shadows(tab) == ["CRANE", "RAKE", "nothing"]
}
