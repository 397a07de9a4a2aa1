import test_tabs { css }
import ./player { open_show, opening_night, shadows }

with test_tabs

test "a double click on the third hint doesn't show the answer" {
  set_time_limit(120s)
  tab = opening_night()
  for _ in 0..2 { tab.click("Hint") }

  tab.double_click("Hint")
  for key in ["z", "escape"] { tab.press(key) }

  expect tab.texts(css(".answer[aria-pressed=true]")) == ["CRANE", "RAKE", "DATE"]
  expect shadows(tab) == ["CRANE", "nothing", "nothing"]
}

test "the button doesn't give away that the theater's words are picked" {
  set_time_limit(120s)
  tab = open_show("flower-tree-bird-2")
  box = tab.bounding_box("Hint")
  for word in ["ASTER", "ASPEN", "TERN"] {
    tab.click(word)
    expect tab.texts(css(".hint")) == ["Hint"] and tab.bounding_box("Hint") == box
  }
}
