// Removing a show from "Other shows".
import test_tabs { BrowserTab, css, role, wait }
import ./player {
  answer, build, double_tap, found, hold_enter, open_lobby, open_show, other_shows, picks, rating,
  reveal_row, shadows, type_in,
}
import ./rules/drafts { Draft }
import ./rules/notation { row_of }
import ./rules/program { code_of, surprise }
import ./saves { SavedShow, store_save, store_shows, stored_save }

with test_tabs

const dog = "dog gem city, 1 spare stand, 0"
const fish = "fish metal dance, 1 spare stand, 0"
const remove_dog = "Remove dog, gem and city, 1 spare stand"
const remove_fish = "Remove fish, metal and dance, 1 spare stand"
const remove_flower = "Remove flower, tree and bird, 0 spare stands"
const clear_stage: List<Text> = ["nothing", "nothing", "nothing"]

// Types A in the first show, B in the second and so on, and then goes to the lobby.
fn lobby_after_typing_in(codes: [Text]) -> BrowserTab {
  tab = open_show(codes[0])
  for at, code in codes {
    if at > 0 { tab.visit("/?show={code}") }
    tab.press("abcdefghijkl"[at..at + 1])
  }

  tab.click("All shows")
  tab
}

test "a removed show leaves the list at once, and is still gone after a reload" {
  set_time_limit(120s)
  tab = lobby_after_typing_in(["dog-gem-city-1", "fish-metal-dance-1"])
  expect other_shows(tab) == [fish, dog]
  tab.click(remove_fish)
  expect other_shows(tab) == [dog] and tab.is_focused(remove_dog) and tab.is_visible("Surprise me")
  tab.reload()
  expect other_shows(tab) == [dog] and tab.is_visible("Other shows")
  tab.click(remove_dog)
  expect not tab.is_visible("Other shows") and tab.is_focused("Surprise me")
}

test "a removed show opens with a clear stage, and only a move lists it again" {
  set_time_limit(120s)
  tab = open_show("dog-gem-city-1")
  tab.click(answer("BEAGLE"))
  expect picks(tab) == ["BEAGLE"]
  tab.visit("/?show=fish-metal-dance-1")
  tab.press("b")
  for label in ["All shows", remove_dog] { tab.click(label) }

  tab.visit("/?show=dog-gem-city-1")
  expect shadows(tab) == clear_stage and picks(tab) == []
  tab.click("All shows")
  expect other_shows(tab) == [fish]
  tab.visit("/?show=dog-gem-city-1")
  tab.press("c")
  expect shadows(tab) == ["C", "C", "C"]
  tab.click("All shows")
  expect other_shows(tab) == [dog, fish]
}

test "Tonight's show comes back clear in the tab that played it, with nothing to undo" {
  set_time_limit(120s)
  tab = open_lobby()
  tab.click("Tonight’s show")
  tab.press("a")
  for target in ["All shows", css(".others button"), "Tonight’s show"] { tab.click(target) }

  expect shadows(tab) == clear_stage and tab.is_disabled("Undo")

  // A press that changes nothing isn't a move.
  for label in ["Clear the stage", "All shows"] { tab.click(label) }

  expect other_shows(tab) == []
}

test "like shows have buttons with different names, and removing one leaves the other's row" {
  set_time_limit(120s)
  tab = lobby_after_typing_in(["dog-gem-city-1", "dog-gem-city-2"])
  expect tab.name_of(css(".others li:last-child button")) == remove_dog
  tab.click(role(:button, "Remove dog, gem and city, 2 spare stands"))
  expect other_shows(tab) == [dog]
  tab.click(css(".others a"))
  expect shadows(tab) == ["A", "A", "A"]
}

test "a removal reaches every tab, and so does the next move" {
  set_time_limit(120s)
  tab = open_show("dog-gem-city-1")
  type_in(tab, "ab")
  (second, third) = (open_lobby(), open_lobby())
  expect other_shows(third) == [dog]
  second.click(remove_dog)
  expect other_shows(second) == [] and other_shows(third) == [] and shadows(tab) == clear_stage
  tab.press("c")
  expect shadows(tab) == ["C", "C", "C"]
  expect other_shows(second) == [dog] and other_shows(third) == [dog]
}

test "in a tab that had the show open, Undo brings the row back, and is a move" {
  set_time_limit(120s)
  (tab, lobby) = (open_show("dog-gem-city-1"), open_lobby())
  tab.press("a")
  lobby.click(remove_dog)
  tab.click("Undo")
  expect shadows(tab) == ["A", "A", "A"] and other_shows(lobby) == [dog]
}

test "a tab that missed the removal catches up at its next press, which doesn't list the show" {
  set_time_limit(120s)
  elsewhere = lobby_after_typing_in(["dog-gem-city-1"])
  elsewhere.click(remove_dog)
  frozen = open_show("dog-gem-city-1", browser: "frozen")
  frozen.press("a")
  store_save(frozen, stored_save(elsewhere), is_heard: false)
  frozen.press("b")
  expect shadows(frozen) == clear_stage
  frozen.click("All shows")
  expect other_shows(frozen) == []
}

test "a lobby that missed a save removes its show, and keeps the other's move" {
  set_time_limit(120s)
  tab = lobby_after_typing_in(["dog-gem-city-1", "fish-metal-dance-1"])
  newer = stored_save(tab)
  store_shows(tab, [SavedShow { code: "dog-gem-city-1", stars: 1 }])
  store_save(tab, newer, is_heard: false)
  tab.click(remove_dog)
  expect other_shows(tab) == [fish]
}

test "a removed show keeps its stars and finds" {
  set_time_limit(120s)
  tab = open_show("flower-tree-bird-0")
  build(tab, "Arg Srg Pg Trb Ergb Rrb Ngb")
  for label in ["All shows", remove_flower] { tab.click(label) }

  tab.visit("/?show=flower-tree-bird-0")
  expect shadows(tab) == clear_stage and found(tab) == "1 of 1"
  tab.press("a")
  tab.click("All shows")
  expect other_shows(tab) == ["flower tree bird, 0 spare stands, 1 found · Full house, 3"]
}

test "removing a show doesn't undo its reveal" {
  set_time_limit(120s)
  tab = open_show("flower-tree-bird-0")
  reveal_row(tab)
  for label in ["All shows", remove_flower] { tab.click(label) }

  tab.visit("/?show=flower-tree-bird-0")
  build(tab, "Arg Srg Pg Trb Ergb Rrb Ngb")
  expect shadows(tab) == ["ASTER", "ASPEN", "TERN"]
  expect rating(tab) == "0 of 3 stars" and found(tab) == "0 of 1"
}

test "only other shows have a button, and on a phone it's clear of its line's words" {
  set_time_limit(120s)
  tab = lobby_after_typing_in(["bird-tool-fruit-1", "instrument-vegetable-weather-2"])
  tab.resize(320, 640)
  expect tab.texts(css("li button")) == ["Remove"]
  button = tab.bounding_box(css("li button"))
  words = tab.bounding_boxes(css(".others :is(a, span, small)"))
  expect words.size >= 5 and not words.any(box => box.overlaps(button))
  expect button.width >= 44.0 and button.height >= 44.0
  expect not tab.overflows_horizontally(css("html, .others a"))
  tab.tap(css("li button"))
  expect other_shows(tab) == [] and tab.is_visible("Surprise me")
}

fn surprises(count: Size) -> List<Text> { List.filled_by(count, seed => code_of(surprise(seed))) }

// The lobby then lists just these shows, in this order.
fn store_listed(tab: BrowserTab, codes: [Text]) {
  store_shows(tab, codes.reversed().map(code => SavedShow { code, draft: Draft(9) }))
}

fn listed_codes(tab: BrowserTab) -> List<Text> {
  List.filled_by(tab.count(css(".others li")), at => {
    link = tab.attribute(css(".others li:nth-child({at + 1}) a"), "href") else ""
    link.replace("?show=", "")
  })
}

fn button_on_line(number: Int) -> Text { css(".others li:nth-child({number}) button") }

test "the list closes up, and an emptied page gives way to the one before, for good" {
  set_time_limit(300s)
  codes = surprises(12)
  tab = lobby_after_typing_in(codes.reversed())
  tab.click(button_on_line(1))
  expect listed_codes(tab) == codes[1..11] and tab.is_focused(button_on_line(1))
  tab.click("Page 2")
  expect listed_codes(tab) == codes[11..]
  tab.click(button_on_line(1))
  expect listed_codes(tab) == codes[1..11] and tab.is_focused(button_on_line(10))
  expect tab.count(css("nav")) == 0

  open_show(codes[0]).press("a")
  expect listed_codes(tab) == codes[..10] and tab.count(css("nav")) == 1
}

test "by keyboard, the page stays, and the focus goes to the next button or else the last" {
  set_time_limit(120s)
  (tab, codes) = (open_lobby(), surprises(21))
  store_listed(tab, codes)
  tab.click("Page 2")
  tab.focus(css(".others li:last-child a"))
  for key in ["tab", "enter"] { tab.press(key) }

  expect listed_codes(tab) == codes[10..19] + [codes[20]] and tab.is_focused(button_on_line(10))
  tab.press("space")
  expect listed_codes(tab) == codes[10..19] and tab.is_focused(button_on_line(9))
  tab.press_in(button_on_line(2), "enter")
  expect listed_codes(tab) == [codes[10]] + codes[12..19] and tab.is_focused(button_on_line(2))
}

test "a double click or a held Enter removes only one" {
  set_time_limit(120s)
  codes = surprises(4)
  tab = lobby_after_typing_in(codes.reversed())
  tab.double_click(button_on_line(1))
  expect listed_codes(tab) == codes[1..] and tab.is_focused(button_on_line(1))
  hold_enter(tab, button_on_line(1), gap: 250ms)
  expect listed_codes(tab) == codes[2..] and tab.is_focused(button_on_line(1))
}

test "a held Enter on the last show doesn't go on to open a surprise" {
  tab = open_lobby()
  store_listed(tab, surprises(1))
  hold_enter(tab, button_on_line(1), gap: 250ms)
  expect listed_codes(tab) == [] and tab.is_focused("Surprise me")
}

// The page gets shorter, so the second press may land on a link, another button or nothing at all.
test "a double click or tap removes one and keeps the focus, whatever comes under the pointer" {
  set_time_limit(120s)
  (width, height) = each((1280, 1400), (1280, 700), (320, 640))
  is_touch = each(false, true)
  (tab, codes) = (open_lobby(), surprises(11))
  tab.resize(width, height)
  for (count, line) in [(4, 1), (10, 10), (11, 10), (1, 1)] {
    store_listed(tab, codes[..count])
    wait(1s)
    if is_touch {
      double_tap(tab, button_on_line(line))
    } else {
      tab.double_click(button_on_line(line))
    }

    left = codes[..line - 1] + codes[line..count]
    expect listed_codes(tab) == left
    expect tab.is_focused(
      if left.is_empty() { "Surprise me" } else { button_on_line(min(line, left.size)) }
    )
  }
}
