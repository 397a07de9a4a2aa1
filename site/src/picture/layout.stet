// Where things are on the stage, in CSS pixels. The canvas and the controls that lie over it both
// go by this. From the top, there's the wall, the glass, the stands and the footlights.
import ../rules/light { Lamp }

// A stand has a row for each lamp's bead, and one for the button that removes its glass.
const control_rows = 4.0

pub data Layout { width: F64, height: F64, stands: Int } where has_room(width, height, stands)

// Returns none if the stage is too small to draw.
pub fn layout_within(width: F64, height: F64, stands: Int) -> Layout? {
  if has_room(width, height, stands) { Layout { width, height, stands } } else { none }
}

// On a stage that's much lower than this, the stands reach the top of the wall. No browser has a
// size near 1e9, which is only there to rule out infinity.
fn has_room(width: F64, height: F64, stands: Int) -> Bool {
  1.0 <= width <= 1e9 and 32.0 <= height <= 1e9 and stands >= 1
}

// A narrow stage gives all of its width to the letters.
pub fn Layout.is_narrow(self) -> Bool { @width < 600.0 }

pub fn Layout.curtain_width(self) -> F64 {
  if @is_narrow() { 8.0 } else { @width * 0.055 }
}

// The distance from one stand to the next.
pub fn Layout.pitch(self) -> F64 {
  claim result > 0.0

  min(@width * (if @is_narrow() { 0.93 } else { 0.71 }) / F64(@stands), 110.0)
}

// The middle of a stand. A glass that's moving has a place between two whole numbers.
pub fn Layout.x_of(self, place: F64) -> F64 {
  @width / 2.0 + (place - F64(@stands - 1) / 2.0) * @pitch()
}

// A canvas refuses a radius that's below zero.
pub fn Layout.letter_scale(self) -> F64 {
  claim result > 0.0

  min(@pitch() / 88.0, (@stand_top() - @wall_top()) / 510.0)
}

pub fn Layout.wall_top(self) -> F64 { @height * 0.06 }
pub fn Layout.wall_bottom(self) -> F64 { (@glass_top() - @height * 0.02).round() }

pub fn Layout.band_height(self) -> F64 {
  claim result > 0.0

  (@wall_bottom() - @wall_top()) / 3.1
}

pub fn Layout.glass_height(self) -> F64 { 104.0 * @letter_scale() }
pub fn Layout.glass_top(self) -> F64 { @stand_top() - @glass_height() }

// On a very low stage the controls give way, or they'd leave no room for the wall.
pub fn Layout.control_height(self) -> F64 {
  min((@height * 0.042).clamp(25.0, 32.0), @height * 0.085)
}

pub fn Layout.stand_top(self) -> F64 { @stand_bottom() - control_rows * @control_height() - 8.0 }
pub fn Layout.stand_bottom(self) -> F64 { @height * 0.89 }

// The middle of a lamp's light on the wall. At a spread of 0 the three coincide, and at 1 each has
// a band of its own.
pub fn Layout.band_y(self, lamp: Lamp, spread: F64) -> F64 {
  (@wall_top() + @wall_bottom()) / 2.0 + side_of(lamp) * spread * @band_height()
}

// Red is at -1, green at 0 and blue at 1.
pub fn side_of(lamp: Lamp) -> F64 { F64(Int(lamp) - 1) }
