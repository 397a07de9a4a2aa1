// The brass stands, and the glass letters on them.
import browser
import math { tau }
import ./alphabet { thickness }
import ./colors { glass_color }
import ./layout { Layout }
import ./motion { Scene, Sprite }

pub fn paint(pen: CanvasRenderingContext2D, stage: Layout, scene: Scene) {
  for stand in 0..stage.stands { paint_stand(pen, stage, stage.x_of(F64(stand))) }

  for sprite in scene.sprites { paint_glass(pen, stage, sprite) }
}

fn paint_stand(pen: CanvasRenderingContext2D, stage: Layout, x: F64) {
  (top, bottom) = (stage.stand_top(), stage.stand_bottom())
  reach = 37.0 * stage.letter_scale()
  pen.fill_style = brass(pen, x, reach * 0.7)
  pen.begin_path()
  pen.ellipse(x, bottom, reach * 0.7, reach * 0.17, 0, 0, tau)
  pen.fill()
  pen.fill_style = brass(pen, x, 2.0)
  pen.fill_rect(x - 2.0, top, 4, bottom - top)
  pen.fill_style = brass(pen, x, reach)
  pen.begin_path()
  pen.round_rect(x - reach, top - 2.0, reach * 2.0, 5, [2.5])
  pen.fill()
}

pub fn brass(pen: CanvasRenderingContext2D, x: F64, reach: F64) -> CanvasGradient {
  sheen = pen.create_linear_gradient(x - reach, 0, x + reach, 0)
  sheen.add_color_stop(0, "#59401a")
  sheen.add_color_stop(0.38, "#e6c47c")
  sheen.add_color_stop(1, "#402c10")
  sheen
}

// A glass comes down onto its stand as it appears, and is lifted while it's held.
fn paint_glass(pen: CanvasRenderingContext2D, stage: Layout, sprite: Sprite) {
  color = glass_color(sprite.blocking)
  rise = (1.0 - sprite.presence) * 0.5 + sprite.lift * 0.25
  y = stage.stand_top() - stage.glass_height() * (0.5 + rise)
  pen.save()
  pen.global_alpha = sprite.presence
  alphabet.center_on(pen, stage.x_of(sprite.place), y, stage.letter_scale())

  // From the outside in, there's a halo, a bright rim, the dark wall of the rod and its core.
  alphabet.stroke(pen, sprite.letter, thickness + 16.0, color.css(0.06))
  alphabet.stroke(pen, sprite.letter, thickness + 8.0, color.css(0.12))
  alphabet.stroke(pen, sprite.letter, thickness + 2.0, color.lightened(0.6).css(0.95))
  alphabet.stroke(pen, sprite.letter, thickness - 1.0, "rgb(8 4 16 / 0.8)")
  alphabet.stroke(pen, sprite.letter, thickness - 1.0, color.css(0.5))
  pen.translate(1.2, 1.4)
  alphabet.stroke(pen, sprite.letter, thickness - 6.0, color.css(0.5))
  alphabet.stroke(pen, sprite.letter, thickness - 11.0, color.lightened(0.15).css(0.6))
  paint_glint(pen, sprite)
  pen.restore()
}

fn paint_glint(pen: CanvasRenderingContext2D, sprite: Sprite) {
  pen.translate(-4.0, -4.4)
  pen.set_line_dash([26.0, 7.0, 2.0, 34.0])
  alphabet.stroke(pen, sprite.letter, 2.4, "rgb(255 255 255 / 0.8)")
}
