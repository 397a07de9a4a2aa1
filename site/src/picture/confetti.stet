// Chips of glass tumble down at the curtain call. Each one's place follows from the time alone.
import browser
import random
import ./layout { Layout }
import ./motion { applause_length }

pub fn paint(pen: CanvasRenderingContext2D, stage: Layout, seconds: F64) {
  if not (0.0 < seconds < applause_length) { return }
  chip = Path2D("M0 -1 L0.7 0 L0 1 L-0.7 0 Z")
  var rng = random.new(3)
  for _ in 0..90 {
    (start, fall_time) =
      (rng.float() * applause_length * 0.3, applause_length * (0.4 + rng.float() * 0.3))
    spin = seconds * (2.0 + rng.float() * 5.0)
    size = stage.height * (0.006 + rng.float() * 0.009)
    pen.save()
    pen.translate(
      rng.float() * stage.width + spin.sin() * size,
      (seconds - start) / fall_time * stage.height * 1.05 - size,
    )
    pen.rotate(spin)
    pen.scale(size * (spin * 1.7).cos(), size)
    pen.fill_style = "hsl({rng.below(6) * 60} 100% 80% / 0.9)"
    pen.fill(chip)
    pen.restore()
  }
}
