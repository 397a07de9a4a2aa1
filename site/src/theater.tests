import test_tabs { css, open_tab, wait }
import ./audience { layout_of, lights_at, wall_pattern }

with test_tabs

// The lobby's row is T S H A R E D E S.
test "once the lamps part, each band has the letters that block its lamp" {
  tab = open_tab("/")
  tab.set_frame_rate(4)
  wait(5s)
  expect wall_pattern(tab, 9) == ["#.#.##.#.", ".######..", ".###..###"]
  expect tab.name_of(css("canvas"))
    == "The red lamp casts THREE. The green lamp casts SHARED. The blue lamp casts SHADES."
}

test "with the lamps together, a glass and its shadow have the color that it lets through" {
  tab = open_tab("/")
  tab.set_frame_rate(4)
  wait(1500ms)
  stage = layout_of(tab, 9)
  for y in [stage.band_y(:green, 0.0), stage.stand_top() - stage.glass_height() / 2.0] {
    expect [0.0, 2.0, 5.0, 7.0, 8.0].map(stand => lights_at(tab, stage.x_of(stand), y))
      == ["gb", "", "b", "g", "rg"]
  }

  expect lights_at(tab, stage.x_of(4.5), stage.band_y(:green, 0.0)) == "rgb"
}

test "the stage has as many stands as the show allows" {
  tab = open_tab("/?show=boat-fish-weather-0")
  tab.set_frame_rate(4)
  wait(1s)
  stage = layout_of(tab, 8)

  // Brass is bright in red and green.
  is_brass =
    List.filled_by(10, at => lights_at(tab, stage.x_of(F64(at - 1)), stage.stand_top()) == "rg")
  expect is_brass.map(it => if it { "#" } else { "." }).join("") == ".########."
}
