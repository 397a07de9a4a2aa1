import test_tabs { BrowserTab, css, wait }
import ./audience { read_band, read_wall, sees_confetti }
import ./layouts { sideways_widths, upright_widths }
import ./player {
  cast, news, open_show, opening_night, prompt, rating, reveal_row, shadows, type_in,
}
import ./rules/finds { Find }
import ./rules/merging { merge }
import ./rules/program { season }
import ./rules/shows { Show }
import ./saves { store_finds }

with test_tabs

test "a trio that isn't the theater's own wins, and can be shared" {
  tab = opening_night()
  cast(tab, ["CRANE", "RAKE", "GRAPE"])
  expect prompt(tab)
    == "Bravo! 14 letters from 8 stands, and no row is shorter. Just 135 of 1,728 trios can fit."
  expect rating(tab) == "3 of 3 stars"

  tab.click("Share")
  riddle = tab.copied() else ""
  expect riddle.starts_with("GCRAPKNE hides a bird, a tool and a fruit. Can you find them? http")
  expect riddle.ends_with("/?show=bird-tool-fruit-1")

  tab.click("Next show")
  wait(1s)
  expect tab.texts(css("h1")) == ["The Gold Rush"] and shadows(tab)[0] == "nothing"
  expect tab.value("Lamps") == "100"
}

test "the season's last show ends with Encore, which opens a surprise" {
  set_time_limit(120s)
  tab = open_show("spice-city-boat-0")
  cast(tab, ["ANISE", "CAIRO", "CANOE"])
  expect tab.is_visible("Encore") and not tab.is_visible("Next show")
  tab.click("Encore")
  expect tab.address().ends_with("-1") and shadows(tab) == ["nothing", "nothing", "nothing"]
}

test "a longer row earns less, and is told what's possible" {
  tab = opening_night()
  cast(tab, ["WREN", "WRENCH", "LEMON"])
  expect prompt(tab) == "Well cast! That’s 15 letters from 9 stands. It can be done with 8."
  expect rating(tab) == "2 of 3 stars"
}

test "at the curtain call the lamps close and part, and the words draw together" {
  set_time_limit(120s)
  tab = opening_night()
  reveal_row(tab)
  expect rating(tab) == "0 of 3 stars"
  wait(1s)
  expect tab.value("Lamps") == "0"
  wait(8s)
  expect read_band(tab, 9, :red) == "..CRANE.."

  // Four letters that are centered over nine stands fall between them.
  expect read_band(tab, 9, :green, shift: 0.5) == "..RAKE..."
  expect read_band(tab, 9, :blue, shift: 0.5) == "..DATE..."
}

test "a row that was built out of order takes its bow in order, and opens up after a move" {
  set_time_limit(120s)
  tab = opening_night()
  cast(tab, ["GRAPE", "RAKE", "CRANE"])
  wait(9s)
  expect read_band(tab, 9, :red) == "..CRANE.."
  expect read_band(tab, 9, :green, shift: 0.5) == "..RAKE..."
  expect read_band(tab, 9, :blue) == "..GRAPE.."

  tab.click("Remove R on stand 3")
  wait(4s)
  expect read_wall(tab, 9) == ["C.AN..E..", "..A.K.E..", ".GA..PE.."]
}

test "confetti falls only on a row that earns stars" {
  set_time_limit(120s)
  is_revealed = each(true, false)
  tab = opening_night()
  if is_revealed { reveal_row(tab) } else { cast(tab, ["CRANE", "RAKE", "DATE"]) }
  expect sees_confetti(tab, 9) == not is_revealed
}

test "a move in the middle of the curtain call ends it, with the lamps apart" {
  tab = opening_night()
  reveal_row(tab)
  wait(1s)
  tab.click("Remove C on stand 1")
  expect tab.value("Lamps") == "100" and tab.count(css(".rating")) == 0
}

test "the verdict isn't hidden behind the stage in a small window" {
  set_time_limit(120s)
  tab = opening_night()
  tab.resize(960, 700)
  cast(tab, ["CRANE", "RAKE", "GRAPE"])
  expect not tab.bounding_box(css(".prompter p")).overlaps(tab.bounding_box(css("canvas")))
}

fn overflowing_widths(tab: BrowserTab) -> List<(Int, Int)> {
  upright = upright_widths().map(width => (width, 700))
  (upright + sideways_widths().map(width => (width, 320))).filter(((width, height)) => {
    tab.resize(width, height)
    room = tab.bounding_box(css(".prompter"))
    tab.bounding_boxes(css(".prompter > :not(:empty)"))
      .any(box => { box.y < room.y or box.y + box.height > room.y + room.height })
  })
}

test "at any width, each verdict fits the room that the prompter keeps" {
  set_time_limit(120s)
  stars = each(3, 2, 0)
  tab = opening_night()
  match stars {
    3 => cast(tab, ["CRANE", "RAKE", "GRAPE"])
    2 => cast(tab, ["WREN", "WRENCH", "LEMON"])
    else => reveal_row(tab)
  }

  expect rating(tab) == "{stars} of 3 stars"
  expect overflowing_widths(tab) == []
}

test "at any width, the longest news of the repertoire fits beside its verdict" {
  set_time_limit(120s)
  show = Show(season[0].bill)
  rows = show.fitting_trios.map(words => Find(merge(words)).text())
  tab = opening_night()
  others = rows.filter(row => row != Find(show.theaters_row).text())
  store_finds(tab, "bird-tool-fruit-1", others + ["Cr Db Rrg Argb Kg Nr Tb Erg Eb"])
  cast(tab, ["CRANE", "RAKE", "DATE"])
  expect news(tab) == "Shorter than before: 135 of 135. Full house!"
  expect overflowing_widths(tab) == []
}

test "at any width, the longest advice fits the room that the prompter keeps" {
  set_time_limit(120s)
  tab = open_show("dance-vegetable-insect-2")
  tab.click("PARSNIP")
  type_in(tab, "w".repeat(7))
  expect prompt(tab).starts_with("Every stand is taken. The green lamp casts PARSNIPWWWWWW, not")
  expect overflowing_widths(tab) == []
}

test "the advice names a shadow that isn't on its list" {
  set_time_limit(120s)
  tab = opening_night()
  type_in(tab, "abcdefghi")
  expected =
    "The red lamp casts ABCDEFGHI, which isn’t on its list. Change its letters, or pick a bird."
  expect prompt(tab) == expected
  tab.press("j")
  expect prompt(tab) == "Every stand is taken. {expected}"
}

test "at any width, the advice on the widest unlisted shadow fits the prompter" {
  set_time_limit(120s)
  tab = open_show("vegetable-dance-insect-2")
  type_in(tab, "w".repeat(14))
  expect prompt(tab).starts_with("Every stand is taken. The red lamp casts WWWWWWWWWWWWW, which")
  expect overflowing_widths(tab) == []
}
