import ../rules/light { Lamp, Tint, Trio, trio_of }
import ./motion { level, mix }

pub data Color { red: F64, green: F64, blue: F64 }

pub fn Color.css(self, opacity: F64 = 1.0) -> Text { "rgb({@red} {@green} {@blue} / {opacity})" }

pub fn Color.lightened(self, share: F64) -> Color {
  Color {
    red: mix(@red, 255.0, share),
    green: mix(@green, 255.0, share),
    blue: mix(@blue, 255.0, share),
  }
}

// A glass has the color of the light that it lets through, so one that blocks red looks cyan. One
// that lets none through would be lost against the floor, so it's silvered.
pub fn glass_color(blocking: Trio<F64>) -> Color {
  passed = Color {
    red: mix(250.0, 76.0, blocking.red),
    green: mix(226.0, 82.0, blocking.green),
    blue: mix(250.0, 92.0, blocking.blue),
  }

  passed.lightened(0.75 * blocking.red * blocking.green * blocking.blue)
}

// The color at the core of a glass that's at rest.
pub fn color_of(tint: Tint) -> Color {
  glass_color(trio_of(lamp => level(tint.blocks(lamp)))).lightened(0.15)
}

// These add up to white. They aren't pure, since a shadow on pure blue is too dark to read.
pub table light_of(lamp: Lamp) -> Color {
  :red   => Color { red: 255.0, green: 52.0, blue: 44.0 }
  :green => Color { red: 14.0, green: 196.0, blue: 60.0 }
  :blue  => Color { red: 40.0, green: 92.0, blue: 255.0 }
}
