// Hint, and the question that it asks before a reveal.
import test_tabs { BrowserTab, css, wait }
import ./player { double_tap, hold_enter, open_show, opening_night, rating, shadows, type_in }
import ./rules/drafts { Draft }
import ./saves { SavedShow, store_shows, stored_save }

with test_tabs

test "a double click on the third hint doesn't show the answer" {
  set_time_limit(120s)
  tab = opening_night()
  for _ in 0..2 { tab.click("Hint") }

  tab.double_click("Hint")
  expect tab.has_text(css("dialog"), "Another trio can earn three stars.")
  for key in ["z", "escape"] { tab.press(key) }

  expect tab.texts(css(".answer[aria-pressed=true]")) == ["CRANE", "RAKE", "DATE"]
  expect shadows(tab) == ["CRANE", "nothing", "nothing"]
  type_in(tab, "rakedate")
  expect rating(tab) == "3 of 3 stars"
}

test "the button doesn't give away that the theater's words are picked" {
  set_time_limit(120s)
  tab = open_show("flower-tree-bird-2")
  box = tab.bounding_box("Hint")
  for word in ["ASTER", "ASPEN", "TERN"] {
    tab.click(word)
    expect tab.texts(css(".hint")) == ["Hint"] and tab.bounding_box("Hint") == box
  }
}

fn out_of_hints() -> BrowserTab {
  tab = opening_night()
  for _ in 0..3 { tab.click("Hint") }

  tab
}

test "no key changes the row while the question is open, and declining changes nothing" {
  set_time_limit(120s)
  tab = out_of_hints()
  before = (tab.screen(), stored_save(tab))
  for answer in ["escape", "enter"] {
    tab.click("Hint")
    expect tab.texts(css("dialog button")) == ["Keep trying", "Reveal"]
    expect tab.is_focused("Keep trying")

    // Tab goes to Reveal, then out of the page, and then back to the start.
    for _ in 0..3 {
      for key in ["backspace", "ctrl+z", "z", "?", "tab"] { tab.press(key) }
    }

    tab.press(answer)
    expect (tab.screen(), stored_save(tab)) == before and tab.is_focused("Hint")
  }
}

test "a glass that's held can't be moved while the question is open" {
  set_time_limit(120s)
  tab = out_of_hints()
  tab.press_in("Move C", "space")
  tab.click("Hint")
  for key in ["right", "space"] { tab.press(key) }

  expect shadows(tab)[0] == "CRANE" and tab.count(css("dialog")) == 0
}

type Slip = double_click | double_tap | held_enter

fn slip_on_hint(tab: BrowserTab, slip: Slip) {
  match slip {
    :double_click => tab.double_click("Hint")
    :double_tap => double_tap(tab, "Hint")
    :held_enter => hold_enter(tab, "Hint")
  }
}

test "a double click, a double tap or a held Enter on Hint only asks, at any size" {
  set_time_limit(120s)
  (width, height) = each((1280, 800), (320, 640), (740, 320), (332, 120))
  tab = out_of_hints()
  tab.resize(width, height)
  for slip in Slip.all {
    wait(1s)
    slip_on_hint(tab, slip)
    expect tab.is_focused("Keep trying")
    tab.press("escape")
    expect shadows(tab) == ["CRANE", "nothing", "nothing"]
  }
}

test "leaving the show takes its question away, and reveals nothing" {
  set_time_limit(120s)
  tab = out_of_hints()
  for label in ["All shows", "Raise the curtain", "Hint"] { tab.click(label) }

  tab.back()
  expect tab.count(css("dialog")) == 0
  tab.forward()
  expect shadows(tab) == ["CRANE", "nothing", "nothing"]
}

test "a tab that missed a save catches up in place of asking" {
  set_time_limit(120s)
  tab = out_of_hints()
  store_shows(tab, [SavedShow { code: "bird-tool-fruit-1", draft: Draft(9) }], is_heard: false)
  tab.click("Hint")
  expect tab.count(css("dialog")) == 0 and shadows(tab)[0] == "nothing"
}
