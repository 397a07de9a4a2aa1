// The three lamps, and the tints of glass that block them.
import json { Json }

pub type Lamp = red | green | blue

// One value for each lamp.
pub data Trio<T> { red: T, green: T, blue: T }
pub Trio<T: Json> is Json

pub fn trio_of<T>(make: fn(Lamp) -> T) -> Trio<T> {
  Trio { red: make(:red), green: make(:green), blue: make(:blue) }
}

pub fn Trio.at<T>(self, lamp: Lamp) -> edit T {
  match lamp {
    :red => @red
    :green => @green
    :blue => @blue
  }
}

// A tint says which lamps a glass blocks. There's no clear glass, so every letter is in one, two or
// all three shadows.
pub data Tint { red: Bool, green: Bool, blue: Bool } where red or green or blue
pub Tint is Json

pub fn Tint.blocks(self, lamp: Lamp) -> Bool {
  match lamp {
    :red => @red
    :green => @green
    :blue => @blue
  }
}

pub fn Tint.only(lamp: Lamp) -> Tint {
  claim every other: Lamp { result.blocks(other) == (other == lamp) }

  Tint { red: lamp == :red, green: lamp == :green, blue: lamp == :blue }
}

// Returns none if no lamp is to be blocked.
pub fn Tint.blocking(lamps: Trio<Bool>) -> Tint? {
  if not (lamps.red or lamps.green or lamps.blue) { return none }
  Tint { red: lamps.red, green: lamps.green, blue: lamps.blue }
}

// Returns none if that would leave the glass clear.
pub fn Tint.toggled(self, lamp: Lamp) -> Tint? {
  claim (result is none) == (self == Tint.only(lamp))
  claim if result is some(tint) {
    every other: Lamp { (tint.blocks(other) != @blocks(other)) == (other == lamp) }
  }

  Tint.blocking(trio_of(other => @blocks(other) != (other == lamp)))
}
