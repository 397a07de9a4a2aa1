import test_tabs { css }
import ./player { hold_key, opening_night, shadows }

with test_tabs

test "a typed letter presses its tile or joins the end, and Backspace removes the last" {
  tab = opening_night()
  tab.press("backspace")
  tab.click("WREN")
  tab.click("WRENCH")
  for key in ["h", "shift+w", "ctrl+e", "f2", "1", "z"] { tab.press(key) }

  expect shadows(tab) == ["WRENZ", "WHZ", "Z"]
  tab.press("backspace")
  expect shadows(tab) == ["WREN", "WH", "nothing"]
}

test "a held letter is typed once, and a move after Undo leaves nothing to redo" {
  tab = opening_night()
  hold_key(tab, "a")
  expect shadows(tab)[0] == "A"
  for key in ["b", "ctrl+z", "ctrl+z", "ctrl+shift+z"] { tab.press(key) }

  expect shadows(tab)[0] == "A" and tab.is_enabled("Redo")
  tab.press("c")
  expect shadows(tab)[0] == "AC" and tab.is_disabled("Redo")
}

test "the row takes no keys while the help is open" {
  tab = opening_night()
  tab.press("?")
  expect tab.has_text(css("dialog"), "Find every trio that fits for a full house.")
  tab.press("a")
  tab.click("On with the show")
  tab.press("b")
  expect shadows(tab) == ["B", "B", "B"] and tab.count(css("dialog")) == 0
}

test "the row can change under a glass that's held" {
  tab = opening_night()
  tab.click("WREN")
  tab.focus("Move W")
  for key in ["space", "right", "right", "right", "backspace", "backspace"] { tab.press(key) }

  expect shadows(tab)[0] == "RW"
  for key in ["backspace", "backspace", "a", "b"] { tab.press(key) }

  expect shadows(tab)[0] == "AB"
}
