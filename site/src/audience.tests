// Helpers that read the canvas by its pixels, as someone in the audience would.
import test_tabs { BrowserTab, TestColor, css }
import ./picture/layout { Layout }
import ./rules/light { Lamp }

pub fn layout_of(tab: BrowserTab, stands: Int) -> Layout {
  box = tab.bounding_box(css("canvas"))
  Layout { width: box.width, height: box.height, stands }
}

// For each band of light from the top, a "#" above each stand that has a shadow, and a "."
// otherwise.
pub fn wall_pattern(tab: BrowserTab, stands: Int) -> List<Text> {
  stage = layout_of(tab, stands)
  Lamp.all.map(lamp => {
    List
      .filled_by(stands, stand => if has_shadow(tab, stage, lamp, stand) { "#" } else { "." })
      .join("")
  })
}

// Every letter crosses the middle of its band somewhere.
fn has_shadow(tab: BrowserTab, stage: Layout, lamp: Lamp, stand: Int) -> Bool {
  [-23.0, 0.0, 23.0, -12.0].any(offset => {
    x = stage.x_of(F64(stand)) + offset * stage.letter_scale()
    strength(tab.color_at(css("canvas"), x, stage.band_y(lamp, 1.0)), lamp) < 70
  })
}

// The initials of the lamps whose light reaches a point.
pub fn lights_at(tab: BrowserTab, x: F64, y: F64) -> Text {
  color = tab.color_at(css("canvas"), x, y)
  Lamp.all
    .filter(lamp => strength(color, lamp) > 120)
    .map(lamp => lamp.name.first_bytes(1))
    .join("")
}

fn strength(color: TestColor, lamp: Lamp) -> Int { [color.r, color.g, color.b][Int(lamp)] }
