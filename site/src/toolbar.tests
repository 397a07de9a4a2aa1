import test_tabs { css, wait }
import ./audience { layout_of, lights_at }
import ./player { cast, opening_night, reveal_row, shadows, type_in }

with test_tabs

test "Undo takes back a clearing, and skips presses that did nothing" {
  tab = opening_night()
  cast(tab, ["WREN"])
  tab.click("W on stand 1 blocks red")
  tab.click("Clear the stage")
  expect shadows(tab)[0] == "nothing" and tab.count(css(".tile")) == 0
  tab.click("Undo")
  expect shadows(tab)[0] == "WREN" and tab.count(css(".tile")) == 4
  tab.press("ctrl+z")
  expect shadows(tab)[0] == "nothing" and tab.is_disabled("Undo")
  tab.click("Redo")
  expect shadows(tab)[0] == "WREN"
}

test "Undo doesn't reach back into another show" {
  tab = opening_night()
  tab.click("WREN")
  tab.click("All shows")
  tab.click(css("li a", showing: "Carnival"))
  expect tab.is_disabled("Undo") and shadows(tab)[0] == "nothing"
}

test "going back and forth between two shows gives each its own row and stands" {
  tab = opening_night()
  reveal_row(tab)
  tab.click("All shows")
  tab.click(css("li a", showing: "The Tempest"))
  type_in(tab, "abcdefghi")
  expect shadows(tab)[0] == "ABCDEFGH"
  for _ in 0..2 { tab.back() }

  type_in(tab, "xy")
  expect shadows(tab) == ["CRANEX", "RAKEX", "DATEX"]
  for _ in 0..2 { tab.forward() }

  expect shadows(tab)[0] == "ABCDEFGH"
}

test "three hints pick the theater's words, and then its row can be revealed" {
  tab = opening_night()
  cast(tab, ["WREN", "WRENCH"])
  for _ in 0..3 { tab.click("Hint") }

  expect tab.texts(css(".answer[aria-pressed=true]")) == ["CRANE", "RAKE", "DATE"]
  for label in ["Hint", "Reveal"] { tab.click(label) }

  expect shadows(tab) == ["CRANE", "RAKE", "DATE"]
}

test "the slider brings the lamps together into white light" {
  tab = opening_night()
  wait(2s)
  stage = layout_of(tab, 9)
  expect lights_at(tab, stage.x_of(4.0), stage.band_y(:green, 1.0)) == "g"
  tab.type("Lamps", "0")
  wait(2s)
  expect lights_at(tab, stage.x_of(4.0), stage.band_y(:green, 1.0)) == "rgb"
}

test "muting is remembered" {
  tab = opening_night()
  tab.click("Mute")
  tab.reload()
  tab.click("Unmute")
  expect tab.is_visible("Mute")
}

test "the slider has room to slide on a small phone" {
  tab = opening_night()
  tab.resize(320, 640)
  expect tab.bounding_box("Lamps").width >= 48.0
}
