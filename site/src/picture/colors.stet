import ../rules/light { Lamp }

pub data Color { red: F64, green: F64, blue: F64 }

pub fn Color.css(self, opacity: F64 = 1.0) -> Text { "rgb({@red} {@green} {@blue} / {opacity})" }

// These add up to white. They aren't pure, since a shadow on pure blue is too dark to read.
pub table light_of(lamp: Lamp) -> Color {
  :red   => Color { red: 255.0, green: 52.0, blue: 44.0 }
  :green => Color { red: 14.0, green: 196.0, blue: 60.0 }
  :blue  => Color { red: 40.0, green: 92.0, blue: 255.0 }
}
