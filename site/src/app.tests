import test_tabs { BrowserTab, css, wait }
import ./audience { read_glass, read_wall }
import ./layouts { upright_widths }
import ./player {
  cast, open_lobby, open_page, open_show, opening_night, prompt, rating, reveal_row, tile,
}

with test_tabs

fn row_on_stage(tab: BrowserTab) -> Text {
  letters = List.filled_by(tab.count(css(".rack li")), at => {
    tab.name_of(css(".rack li:nth-child({at + 1}) > button")).replace("Move ", "")
  })

  letters.join("")
}

test "README.md's example wins Opening Night, press by press" {
  set_time_limit(120s)
  tab = open_lobby()
  for label in ["Raise the curtain", "CRANE"] { tab.click(label) }

  expect row_on_stage(tab) == "CRANE"
  tab.click("RAKE")
  expect tab.texts(css(".lamp-green .tile:not(.cast, .missing)")) == ["R", "A", "E"]
  expect tab.texts(css(".tile.missing")) == ["K"]
  for number in 1..=4 { tab.click(tile("RAKE", number)) }

  expect row_on_stage(tab) == "CRAKNE"
  cast(tab, ["GRAPE"])
  expect row_on_stage(tab) == "GCRAPKNE" and rating(tab) == "3 of 3 stars"
  expect prompt(tab).starts_with("Bravo! 14 letters from 8 stands, and no row is shorter.")
  expect tab.is_visible("Next show")
}

test "on a phone nothing spills sideways, and the stage stays in sight" {
  tab = open_lobby()
  tab.resize(360, 700)
  expect not tab.overflows_horizontally(css("html"))
  tab.click("Raise the curtain")
  cast(tab, ["PEAR"])
  expect not tab.overflows_horizontally(css("html"))
  expect tab.bounding_box(css("h1")).y < 0.0 <= tab.bounding_box(css("canvas")).y
}

test "on a phone held sideways, the wall, the row and the advice are in sight of every card's tiles" {
  set_time_limit(120s)
  (width, height) = each((800, 380), (568, 320), (998, 448))
  tab = opening_night()
  tab.set_reduced_motion(true)
  tab.resize(width, height, pixel_ratio: 2.0)
  for word in ["CRANE", "RAKE", "PLUM"] {
    tab.tap(word)
    tab.tap(tile(word, 3))
    boxes = tab.bounding_boxes(css("canvas, .prompter p")) + [tab.bounding_box(tile(word, 3))]
    for at, box in boxes {
      expect 0.0 <= box.y and box.y + box.height <= F64(height) + 0.5
      expect not boxes[..at].any(other => other.overlaps(box))
    }
  }

  wait(1s)
  expect not tab.overflows_horizontally(css("html, .answers, .tiles, .toolbar"))
  if width == 800 {
    expect read_wall(tab, 9) == [".CRA.NE..", "....K....", "U........"]
    expect read_glass(tab, 9) == "UCRAKNE.."
  }
}

test "the longest words fit their cards at any width" {
  set_time_limit(120s)
  tab = open_show("spice-dog-insect-2")
  for width in upright_widths() {
    tab.resize(width, 900)
    expect not tab.overflows_horizontally(css("html, .answers, .tiles"))
  }
}

test "with reduced motion, the lamps stay still at the end of a show" {
  tab = opening_night()
  tab.set_reduced_motion(true)
  reveal_row(tab)
  wait(1s)
  expect tab.value("Lamps") == "100" and tab.is_visible("Next show")
}

test "random play never breaks the page" {
  set_time_limit(120s)
  opening_night().run_random_steps(40)
}

// The controls on the stands are left out, since each is as wide as its stand.
test "no control is squeezed too small to press, at any width" {
  set_time_limit(120s)
  tab = open_page(each("/", "/?show=spice-dog-insect-2"))
  if tab.is_visible("Hint") {
    for _ in 0..3 { tab.click("Hint") }
  }

  for width in upright_widths() {
    tab.resize(width, 900)
    boxes = tab.bounding_boxes(css("main :is(a, button, input):not(.rack *)"))
    expect boxes.size >= 15 and boxes.filter(box => box.width < 24.0) == []
  }
}
