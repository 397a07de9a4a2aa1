// Helpers that read the canvas by its pixels, as someone in the audience would.
import test_tabs { BrowserTab, TestColor, css, wait }
import ./lettering { columns, recognize, rows }
import ./picture/layout { Layout }
import ./rules/light { Lamp }

pub fn layout_of(tab: BrowserTab, stands: Int) -> Layout {
  box = tab.bounding_box(css("canvas"))
  Layout { width: box.width, height: box.height, stands }
}

// What each band of light reads, from the top.
pub fn read_wall(tab: BrowserTab, stands: Int) -> List<Text> {
  Lamp.all.map(lamp => read_band(tab, stands, lamp))
}

// The letter that's above each stand, or a "." if there's no shadow. With a shift of 0.5, it looks
// halfway to the next stand.
pub fn read_band(tab: BrowserTab, stands: Int, lamp: Lamp, shift: F64 = 0.0) -> Text {
  stage = layout_of(tab, stands)
  (y, scale) = (stage.band_y(lamp, 1.0), stage.letter_scale() * 0.94)
  letters = List.filled_by(stands, stand => {
    colors = colors_around(tab, stage.x_of(F64(stand) + shift), y, scale)
    recognize(colors.map(color => strength(color, lamp) < 70))
  })

  letters.join("")
}

// The glass letter on each stand, or a "." if it's free.
pub fn read_glass(tab: BrowserTab, stands: Int) -> Text {
  stage = layout_of(tab, stands)
  y = stage.stand_top() - stage.glass_height() / 2.0
  letters = List.filled_by(stands, stand => {
    colors = colors_around(tab, stage.x_of(F64(stand)), y, stage.letter_scale())
    recognize(colors.map(color => Lamp.all.any(lamp => strength(color, lamp) > 120)))
  })

  letters.join("")
}

// A grid of points that covers one letter.
fn colors_around(tab: BrowserTab, x: F64, y: F64, scale: F64) -> List<TestColor> {
  List.filled_by(rows * columns, at => {
    (across, down) = (F64(at % columns - columns / 2) * 13.0, F64(at / columns - rows / 2) * 14.0)
    tab.color_at(css("canvas"), x + across * scale, y + down * scale)
  })
}

// Watches a curtain call that has just begun. Once the lamps have parted, nothing but confetti
// moves below the wall.
pub fn sees_confetti(tab: BrowserTab, stands: Int) -> Bool {
  stage = layout_of(tab, stands)
  wait(5750ms)
  during = colors_below_wall(tab, stage)
  wait(4s)
  during != colors_below_wall(tab, stage)
}

fn colors_below_wall(tab: BrowserTab, stage: Layout) -> List<TestColor> {
  List.filled_by(400, at => {
    y = stage.stand_top() + F64(at % 2) * 40.0
    tab.color_at(css("canvas"), stage.width * F64(at) / 400.0, y)
  })
}

// The initials of the lamps whose light reaches a point.
pub fn lights_at(tab: BrowserTab, x: F64, y: F64) -> Text {
  color = tab.color_at(css("canvas"), x, y)
  Lamp.all
    .filter(lamp => strength(color, lamp) > 120)
    .map(lamp => lamp.name.first_bytes(1))
    .join("")
}

fn strength(color: TestColor, lamp: Lamp) -> Int { [color.r, color.g, color.b][Int(lamp)] }
