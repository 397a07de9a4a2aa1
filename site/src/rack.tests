import test_tabs { BrowserTab, css, role, wait }
import ./audience { layout_of, read_band, read_wall }
import ./player { cast, opening_night, prompt, reveal_row, shadows, type_in }

with test_tabs

test "beads tint a glass for one, two or three lamps, but never for none" {
  tab = opening_night()
  tab.click("WREN")
  tab.click("R on stand 2 blocks green")
  tab.click("R on stand 2 blocks blue")
  expect shadows(tab) == ["WREN", "R", "R"]
  tab.click("R on stand 2 blocks red")
  tab.click("R on stand 2 blocks green")
  tab.click("R on stand 2 blocks blue")
  expect shadows(tab) == ["WEN", "nothing", "R"]
  expect prompt(tab) == "A glass has to block at least one lamp. Its × takes it away."
  expect tab.attribute("R on stand 2 blocks blue", "aria-pressed") == "true"
  expect tab.attribute("R on stand 2 blocks red", "aria-pressed") == "false"
  tab.click("Remove R on stand 2")
  expect shadows(tab) == ["WEN", "nothing", "nothing"]
}

test "the bead that spoils a word is ringed" {
  tab = opening_night()
  cast(tab, ["CRANE", "RAKE"])
  tab.click("N on stand 5 blocks green")
  expect tab.name_of(css(".stray")) == "N on stand 5 blocks green"
  expect prompt(tab).starts_with("The green lamp casts RAKNE, not RAKE.")
}

fn carry_first_glass_to_third_stand(tab: BrowserTab) {
  pitch = layout_of(tab, 9).pitch()
  tab.point_at(css(".rack"), pitch * 0.5, 30.0)
  tab.pointer_down()
  for place in [1.0, 2.0, 2.6] { tab.point_at(css(".rack"), pitch * place, 30.0) }

  wait(300ms)
}

test "the shadows follow a glass while it's dragged, and after it's dropped" {
  set_time_limit(120s)
  tab = opening_night()
  cast(tab, ["CRANE", "RAKE"])
  wait(3s)  // The lamps take this long to part.
  carry_first_glass_to_third_stand(tab)
  expect shadows(tab) == ["RACNE", "RAKE", "nothing"]
  wait(1s)

  // The C is held a tenth of the way to the next stand.
  expect read_band(tab, 9, :red) == "RA?.NE..."
  expect read_band(tab, 9, :red, shift: 0.1)[2] == 'C'
  tab.pointer_up()
  wait(2s)
  expect tab.texts(css(".caption")) == ["red lamp", "RAKE", "blue lamp"]
  expect read_wall(tab, 9) == ["RAC.NE...", "RA.K.E...", "........."]
}

test "Escape puts a dragged glass back" {
  tab = opening_night()
  tab.click("WREN")
  carry_first_glass_to_third_stand(tab)
  tab.press("escape")
  tab.pointer_up()
  expect shadows(tab)[0] == "WREN"
}

test "the keys move a glass" {
  tab = opening_night()
  tab.click("WREN")
  tab.focus("Move N")
  for key in ["space", "left", "left", "space"] { tab.press(key) }

  expect shadows(tab)[0] == "WNRE"
}

test "a finger moves a glass, unless its touch is interrupted" {
  tab = opening_night()
  tab.resize(390, 800)
  tab.tap("WREN")
  for is_interrupted in [true, false] {
    tab.finger_down(css(".rack"), 20.0, 20.0)
    tab.finger_move(css(".rack"), 100.0, 20.0)
    wait(300ms)
    if is_interrupted { tab.cancel_touch() } else { tab.finger_up() }
    wait(1s)
    expect shadows(tab)[0] == if is_interrupted { "WREN" } else { "REWN" }
  }
}

test "Enter on a × hands the focus to the next, then to the last, and then to Undo" {
  set_time_limit(120s)
  tab = opening_night()
  tab.click("CRANE")
  tab.press_in("Remove A on stand 3", "enter")
  for name in ["N on stand 3", "E on stand 3", "R on stand 2", "C on stand 1"] {
    expect tab.is_focused("Remove {name}")
    tab.press("enter")
  }

  expect shadows(tab)[0] == "nothing" and tab.is_focused(role(:button, "Undo"))
}

test "whichever key removes a glass, the focus moves only if it was on that glass" {
  set_time_limit(120s)
  (control, key, heir) = each(
    ("Remove A on stand 1", "space", "Remove B on stand 1"),
    ("Remove C on stand 3", "enter", "Remove B on stand 2"),
    ("Remove C on stand 3", "backspace", "Remove B on stand 2"),
    ("C on stand 3 blocks red", "backspace", "Remove B on stand 2"),
    ("Move C", "ctrl+z", "Remove B on stand 2"),
    ("Move A", "backspace", "Move A"),
    ("Hint", "backspace", "Hint"),
  )
  tab = opening_night()
  type_in(tab, "abc")
  tab.press_in(control, key)
  expect shadows(tab)[0].size == 2 and tab.is_focused(heir)
}

test "Backspace hands on the focus of the verdict that it takes away" {
  set_time_limit(120s)
  tab = opening_night()
  reveal_row(tab)
  tab.press_in("Next show", "backspace")
  expect tab.is_focused("Remove T on stand 7")
}
