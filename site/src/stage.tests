import test_tabs { css, wait }
import ./audience { layout_of, lights_at, read_band, read_glass, read_wall }
import ./player { open_lobby, open_show, opening_night, type_in }

with test_tabs

// The lobby's row is T S H A R E D E S.
test "once the lamps part, each band has the letters that block its lamp" {
  set_time_limit(120s)
  tab = open_lobby()
  wait(5s)
  expect read_wall(tab, 9) == ["T.H.RE.E.", ".SHARED..", ".SHA..DES"]
  expect tab.name_of(css("canvas"))
    == "The red lamp casts THREE. The green lamp casts SHARED. The blue lamp casts SHADES."
}

test "every letter can be read on the wall, and in glass that blocks all three lamps" {
  set_time_limit(120s)
  letters = each("ABCDEFGHIJKLM", "NOPQRSTUVWXYZ")

  // No show has more stands than this one's thirteen.
  tab = open_show("dance-vegetable-insect-2")
  type_in(tab, letters)
  wait(4s)
  expect read_band(tab, 13, :green) == letters and read_glass(tab, 13) == letters
}

test "with the lamps together, a glass and its shadow have the color that it lets through" {
  tab = open_lobby()
  wait(1500ms)
  stage = layout_of(tab, 9)
  (wall, glass) = (stage.band_y(:green, 0.0), stage.stand_top() - stage.glass_height() / 2.0)

  // The H blocks every lamp, so its shadow is black and its glass is silvered.
  for (y, silver) in [(wall, ""), (glass, "rgb")] {
    expect [0.0, 2.0, 5.0, 7.0, 8.0].map(stand => lights_at(tab, stage.x_of(stand), y))
      == ["gb", silver, "b", "g", "rg"]
  }

  expect lights_at(tab, stage.x_of(4.5), stage.band_y(:green, 0.0)) == "rgb"
}

test "the stage has as many stands as the show allows" {
  tab = open_show("boat-fish-weather-0")
  wait(1s)
  stage = layout_of(tab, 8)

  // Brass is bright in red and green.
  is_brass =
    List.filled_by(10, at => lights_at(tab, stage.x_of(F64(at - 1)), stage.stand_top()) == "rg")
  expect is_brass.map(it => if it { "#" } else { "." }).join("") == ".########."
}

test "the wall can be read on a phone, upright or on its side, and on a large screen" {
  set_time_limit(120s)
  (width, height, pixel_ratio) = each((320, 640, 3.0), (740, 420, 2.0), (1920, 1080, 1.0))
  tab = opening_night()
  tab.set_reduced_motion(true)
  tab.click("WREN")
  tab.press("z")
  tab.resize(width, height, pixel_ratio: pixel_ratio)
  wait(1s)
  expect read_wall(tab, 9) == ["WRENZ....", "....Z....", "....Z...."]
}

test "after a moment in a very low window, the stage shows the row" {
  set_time_limit(120s)
  tab = opening_night()
  type_in(tab, "abc")
  for (width, height) in [(1280, 90), (640, 116), (1, 1), (1280, 800)] {
    tab.resize(width, height)
    wait(1s)
  }

  tab.press("d")
  wait(4s)
  expect not tab.has_text(css("body"), "Something went wrong")
  expect read_wall(tab, 9) == ["ABCD.....", "ABCD.....", "ABCD....."]
}

test "whatever sizes the window has been, the stage shows the row once there's room" {
  set_time_limit(120s)
  width = each(1, 320, 640, 1280)
  tab = opening_night()
  tab.set_reduced_motion(true)
  tab.press("a")
  for height in 1..200 by 11 {
    tab.resize(width, height)
    wait(250ms)
  }

  tab.resize(1280, 800)
  tab.press("b")
  wait(1s)
  expect read_band(tab, 9, :green) == "AB......." and read_glass(tab, 9) == "AB......."
}
