// The repertoire's button, and the list that it opens.
import test_tabs { BrowserTab, css, wait }
import ./player {
  cast, finds_in_lobby, found, hold_enter, open_list, open_show, opening_night, picks, read_list,
  shadows, stars_in_lobby,
}
import ./rules/merging { merge }
import ./rules/program { parse_code }
import ./rules/shows { Show }
import ./saves { store_finds, stored_save }

with test_tabs

const grape = "Cr Gb Rrgb Argb Nr Kg Pb Ergb"
const lemon = "Wrg Rrg Lb Ergb Mb Ob Nrgb Cg Hg"

test "an empty repertoire gives no trio away" {
  tab = opening_night()
  expect found(tab) == "0 of 135"
  tab.click("Repertoire, 0 of 135 found")
  expect tab.has_text(css("dialog"), "Nothing yet.") and tab.count(css(".find")) == 0
}

test "finds outlast clearing and a reload, and choosing one is a step to undo" {
  set_time_limit(120s)
  tab = opening_night()
  for words in [
    ["WREN", "WRENCH", "LEMON"],
    ["WREN", "WRENCH", "PEACH"],
    ["CRANE", "RAKE", "GRAPE"],
  ] {
    cast(tab, words)
    tab.click("Clear the stage")
  }

  tab.reload()
  expect read_list(tab) == [
    "CRANE RAKE GRAPE, GCRAPKNE, 3",
    "WREN WRENCH PEACH, PWREANCH, 3",
    "WREN WRENCH LEMON, LWREMONCH, 2",
  ]
  cast(tab, ["LARK"])
  open_list(tab)
  tab.click(css(".find", showing: "LEMON"))
  expect tab.count(css("dialog")) == 0 and shadows(tab) == ["WREN", "WRENCH", "LEMON"]
  expect picks(tab) == ["WREN", "WRENCH", "LEMON"]
  expect found(tab) == "3 of 135"
  tab.click("Undo")
  expect shadows(tab) == ["LARK", "nothing", "nothing"]
  expect picks(tab) == ["LARK"]
  expect stars_in_lobby(tab) == "3 of 36 stars"
  expect finds_in_lobby(tab, 1) == "3 found" and tab.count(css(".finds")) == 1
}

fn with_two_finds() -> BrowserTab {
  tab = opening_night()
  store_finds(tab, "bird-tool-fruit-1", [lemon, grape])
  tab
}

test "a row in the list has its glass's colors, and is spelled out for a screen reader" {
  tab = with_two_finds()
  open_list(tab)
  expect tab.name_of(css("li:first-child .find"))
    == "CRANE, RAKE and GRAPE, 3 of 3 stars, on 8 stands: C G R A N K P E"

  // The C blocks red, the G blue, and the K green.
  styles = [1, 2, 6].map(stand => {
    tab.attribute(css("li:first-child .glass span:nth-child({stand})"), "style") else ""
  })

  (cyan, yellow, magenta) = ("103, 230, 251", "251, 230, 116", "251, 108, 251")
  expect styles == [cyan, yellow, magenta].map(color => "color: rgb({color});")
}

test "no key changes the row while the list is open" {
  set_time_limit(120s)
  tab = with_two_finds()
  tab.press("a")
  is_held = each(false, true)
  if is_held { tab.press_in("Move A", "space") }
  before = stored_save(tab)
  open_list(tab)
  for _ in 0..4 {
    for key in ["backspace", "ctrl+z", "z", "?", "right", "tab"] { tab.press(key) }
  }

  expect tab.count(css("dialog")) == 1
  tab.press("escape")
  expect stored_save(tab) == before

  // A glass that was held is put back as the list opens, and keeps the focus.
  expect tab.is_focused(if is_held { "Move A" } else { css(".count") })
}

test "a held Enter on the button only opens the list" {
  tab = with_two_finds()
  hold_enter(tab, css(".count"))
  expect tab.count(css("dialog")) == 1 and shadows(tab)[0] == "nothing"
}

test "a double click on a find presses nothing that was behind it" {
  set_time_limit(120s)
  tab = with_two_finds()
  tab.resize(390, 800)
  open_list(tab)
  wait(1s)
  tab.double_click(css(".find", showing: "LEMON"))
  expect shadows(tab) == ["WREN", "WRENCH", "LEMON"]
}

test "leaving the show closes its list" {
  tab = opening_night()
  for label in ["All shows", "Raise the curtain"] { tab.click(label) }

  open_list(tab)
  tab.back()
  tab.forward()
  expect tab.count(css("dialog")) == 0 and found(tab) == "0 of 135"
}

// No show has more trios than this one.
test "the fullest list works by keyboard, and on a phone" {
  set_time_limit(120s)
  code = "tree-mammal-city-2"
  show = Show(parse_code(code) else panic("it's a code"))
  tab = open_show(code)
  tab.set_reduced_motion(true)
  store_finds(tab, code, show.fitting_trios.map(words => Find(merge(words)).text()))
  expect found(tab) == "985 of 985"
  tab.press_in(css(".count"), "enter")
  expect tab.is_focused(css("li:first-child .find"))
  for key in ["end", "down", "up"] { tab.press(key) }

  expect tab.is_focused(css("li:nth-child(984) .find"))
  for (width, height) in [(320, 640), (800, 380)] {
    tab.resize(width, height)
    for key in ["home", "end"] { tab.press(key) }

    expect not tab.overflows_horizontally(css("html, dialog, dialog ol, li:last-child .glass"))
    for box in tab.bounding_boxes(css("dialog header button, li:last-child .find")) {
      expect 0.0 <= box.y and box.y + box.height <= F64(height) and box.height >= 32.0
    }
  }

  words = tab.texts(css("li:last-child .words span"))
  tab.press("enter")
  expect shadows(tab) == words and tab.is_focused(css(".count"))
}

test "a damaged find, or one that the show wouldn't accept, costs only itself" {
  tab = opening_night()
  too_long = "Cr Db Rrg Argb Kg Nr Tb Er Eg Eb"
  store_finds(tab, "bird-tool-fruit-1", ["C? junk", lemon, too_long, "Cr Ar Tr", grape, lemon])
  tab.press("a")
  tab.reload()
  expect found(tab) == "2 of 135"
  expect read_list(tab) == ["CRANE RAKE GRAPE, CGRANKPE, 3", "WREN WRENCH LEMON, WRLEMONCH, 2"]
  tab.click("All shows")
  expect finds_in_lobby(tab, 1) == "2 found"
}
