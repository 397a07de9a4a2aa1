// Playing while storage is full, and what a tab saves once there's room.
import random
import test_tabs { BrowserTab, css }
import ./player {
  cast, finds_in_lobby, found, open_lobby, open_show, opening_night, other_shows, rating,
  reveal_row, shadows, stars_in_lobby, type_in,
}
import ./rules/drafts { Draft }
import ./rules/program { code_of, season }
import ./rules/records { read_progress }
import ./rules/shows { Show }
import ./rules/spelling { spell }
import ./saves { SavedShow, store_save, store_shows, stored_save }

with test_tabs

test "the game goes on when nothing can be saved" {
  tab = opening_night()
  tab.set_storage_full(true)
  cast(tab, ["CRANE", "RAKE"])
  expect shadows(tab) == ["CRANE", "RAKE", "nothing"]
}

test "a row that couldn't be saved isn't replaced by the last one that was" {
  tab = opening_night()
  tab.press("a")
  tab.set_storage_full(true)
  type_in(tab, "bc")
  expect tab.has_text(css("body"), "couldn't be saved")
  tab.set_storage_full(false)
  tab.press("d")
  tab.reload()
  expect shadows(tab)[0] == "ABCD"
}

test "a reveal that couldn't be saved outlasts the lobby, and is saved once there's room" {
  set_time_limit(120s)
  tab = opening_night()
  tab.set_storage_full(true)
  reveal_row(tab)
  for label in ["All shows", "Raise the curtain", "Clear the stage"] { tab.click(label) }

  tab.set_storage_full(false)
  tab.click("Undo")
  tab.reload()
  expect rating(tab) == "0 of 3 stars" and stars_in_lobby(tab) == "0 of 36 stars"
}

test "once there's room the next move is saved, though another tab has saved first" {
  set_time_limit(120s)
  (tab, other) = (opening_night(), open_show("dog-gem-city-1"))
  tab.press("a")
  tab.set_storage_full(true)
  tab.press("b")
  tab.click("Dismiss")
  tab.set_storage_full(false)
  other.press("x")
  tab.press("c")
  for it in [tab, other] { it.reload() }

  expect shadows(tab)[0] == "ABC" and shadows(other)[0] == "X"
}

test "after another tab has made room by removing shows, stars are saved and the shows are gone" {
  set_time_limit(120s)
  tab = open_show("dog-gem-city-1")
  type_in(tab, "abcdefgh")
  tab.visit("/?show=fish-metal-dance-1")
  type_in(tab, "abcdefgh")
  tab.visit("/?show=bird-tool-fruit-1")
  lobby = open_lobby()
  tab.set_storage_full(true)
  tab.press("a")
  tab.click("Dismiss")
  tab.set_storage_full(false)
  lobby.click("Remove dog, gem and city, 1 spare stand")
  lobby.click("Remove fish, metal and dance, 1 spare stand")
  tab.click("Clear the stage")
  cast(tab, ["CRANE", "RAKE", "GRAPE"])
  tab.click("All shows")
  for _ in 0..2 {
    expect tab.is_visible("3 of 36 stars") and finds_in_lobby(tab, 1) == "1 found"
    expect other_shows(tab) == []
    tab.reload()
  }
}

test "stars and a find from while storage was full are saved, though their row has been cleared" {
  set_time_limit(120s)
  (tab, other) = (opening_night(), open_show("dog-gem-city-1"))
  tab.set_storage_full(true)
  cast(tab, ["CRANE", "RAKE", "GRAPE"])
  tab.click("Dismiss")
  tab.set_storage_full(false)
  other.press("x")
  tab.click("Clear the stage")
  for it in [tab, other] { it.reload() }

  expect shadows(tab)[0] == "nothing" and shadows(other)[0] == "X"
  expect found(tab) == "1 of 135" and stars_in_lobby(tab) == "3 of 36 stars"
}

test "another tab's row wins over one that wasn't saved, and Undo brings that back" {
  set_time_limit(120s)
  (tab, other) = (opening_night(), opening_night())
  tab.press("a")
  tab.set_storage_full(true)
  tab.press("b")
  tab.set_storage_full(false)
  other.press("x")
  expect shadows(tab)[0] == "AX"
  tab.click("Undo")
  expect shadows(tab)[0] == "AB" and shadows(other)[0] == "AB"
  tab.reload()
  expect shadows(tab)[0] == "AB"
}

test "another tab's removal wins over a row that wasn't saved, and Undo lists the show again" {
  set_time_limit(120s)
  (tab, lobby) = (open_show("dog-gem-city-1"), open_lobby())
  tab.press("a")
  tab.set_storage_full(true)
  tab.press("b")
  tab.set_storage_full(false)
  lobby.click("Remove dog, gem and city, 1 spare stand")
  expect shadows(tab) == ["nothing", "nothing", "nothing"] and other_shows(lobby) == []
  tab.click("Undo")
  expect shadows(tab)[0] == "AB" and other_shows(lobby) == ["dog gem city, 1 spare stand, 0"]
}

test "a find that wasn't saved keeps its stars, though another tab has since revealed its trio" {
  set_time_limit(120s)
  (tab, other) = (opening_night(), opening_night())
  tab.set_storage_full(true)
  cast(tab, ["CRANE", "RAKE", "DATE"])
  expect rating(tab) == "3 of 3 stars"
  tab.set_storage_full(false)
  reveal_row(other)
  expect rating(tab) == "0 of 3 stars"
  tab.click("Clear the stage")
  other.reload()
  expect found(other) == "1 of 135" and stars_in_lobby(other) == "3 of 36 stars"
}

// In this model, a row is the theater's own with a tail of one letter or none. It earns three stars
// when the tail is taken off, unless it has been revealed.
data Record { tail: Text = "X", has_earned: Bool = false, is_revealed: Bool = false }

// A tab, with the place of its show and all that it knows of that, saved or not.
data Seat { tab: BrowserTab, place: Int, known: Record = Record {} }

// A stage that's small and still is much quicker to paint.
fn take_seat(place: Int) -> Seat {
  tab = open_show(code_of(season[place].bill))
  tab.set_reduced_motion(true)
  tab.resize(400, 600)
  Seat { tab, place }
}

fn with_a_tail(show: Show) -> SavedShow {
  var draft = Draft.revealed(show)
  draft.type_letter('X')
  SavedShow { code: code_of(show.bill), draft }
}

fn Seat.move(edit self, letter: Str, wants_reveal: Bool) {
  if wants_reveal and not @known.is_revealed {
    for label in ["Hint", "Reveal"] { @tab.click(label) }

    @known = Record { ..@known, tail: "", is_revealed: true }
  } else if @known.tail == "" {
    @tab.press(letter.lower_ascii())
    @known.tail = letter
  } else {
    @tab.press("backspace")
    @known = Record { ..@known, tail: "", has_earned: @known.has_earned or not @known.is_revealed }
  }
}

fn Seat.hear_of_save(edit self, before: Record, after: Record) {
  if after.tail != before.tail or after.is_revealed != before.is_revealed {
    @known.tail = after.tail
  }

  if after.has_earned { @known.has_earned = true }
  if after.is_revealed { @known.is_revealed = true }
}

test "whenever there's room, a move saves all that its tab has earned, and every tab follows" {
  set_time_limit(300s)
  var rng = random.new(each(0..6))
  shows = [0, 1].map(place => Show(season[place].bill))
  var seats = [0, 0, 1].map(place => take_seat(place))
  store_shows(seats[0].tab, shows.map(with_a_tail))
  var saved = [Record {}, Record {}]
  for step in 0..14 {
    is_full = step < 2 or rng.below(2) == 0
    mover = rng.below(seats.size)
    seats[mover].tab.set_storage_full(is_full)
    seats[mover].move("XYZ"[mover..mover + 1], wants_reveal: rng.below(5) == 0)
    if not is_full {
      Seat { place, known, .. } = copy seats[mover]
      for edit seat in seats {
        if seat.place == place { seat.hear_of_save(saved[place], known) }
      }

      saved[place] = known
    }

    red_words = shows.map(show => spell(Draft.revealed(show).row.shadow(:red)))
    for seat in seats {
      expect shadows(seat.tab)[0] == red_words[seat.place] + seat.known.tail
      expect found(seat.tab).starts_with(if seat.known.has_earned { "1 of" } else { "0 of" })
    }

    stored = read_progress(stored_save(seats[0].tab) else "") else panic("it's saved")
    for place, record in saved {
      bill = shows[place].bill
      expect stored.draft(bill).map(it => spell(it.row.shadow(:red)))
        == red_words[place] + record.tail
      expect (stored.stars(bill), stored.finds(bill).size)
        == if record.has_earned { (3, 1) } else { (0, 0) }
      expect stored.is_revealed(bill) == record.is_revealed
    }
  }
}

test "a press that only catches up with another tab's row still saves the stars" {
  set_time_limit(120s)
  (tab, other) = (opening_night(), opening_night(browser: "other"))
  other.press("x")
  tab.set_storage_full(true)
  cast(tab, ["CRANE", "RAKE", "GRAPE"])
  tab.set_storage_full(false)
  store_save(tab, stored_save(other), is_heard: false)
  tab.press("backspace")
  expect shadows(tab)[0] == "X"
  tab.reload()
  expect shadows(tab)[0] == "X" and stars_in_lobby(tab) == "3 of 36 stars"
}

test "a row and a removal that weren't saved go with a move in any show, and keep their order" {
  set_time_limit(120s)
  tab = open_show("fish-metal-dance-1")
  tab.press("a")
  tab.visit("/?show=dog-gem-city-1")
  tab.set_storage_full(true)
  tab.press("b")
  for label in ["All shows", "Remove fish, metal and dance, 1 spare stand"] { tab.click(label) }

  tab.set_storage_full(false)
  open_show("dog-gem-city-2").press("x")
  listed: List<Text> = ["dog gem city, 2 spare stands, 0", "dog gem city, 1 spare stand, 0"]
  expect other_shows(tab) == listed
  tab.click("Raise the curtain")
  tab.press("c")
  tab.visit("/")
  expect other_shows(tab) == listed
  tab.visit("/?show=dog-gem-city-1")
  expect shadows(tab)[0] == "B"
}
