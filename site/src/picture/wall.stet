// The wall is lit as a real one is. Each lamp's light is painted by itself, the letters that block
// it are cut out, and the three are added up. The colors of the shadows all come from that sum.
import browser
import ../rules/light { Lamp }
import ./alphabet
import ./colors { light_of }
import ./layout { Layout }
import ./motion { Scene, Sprite, mix }

// This much of a lamp's light strays beyond its band, and colors the other lamps' shadows.
const spill = 0.11

// The scratch pen belongs to a spare canvas that's the size of the wall.
pub fn paint(
  pen: CanvasRenderingContext2D,
  scratch: CanvasRenderingContext2D,
  stage: Layout,
  scene: Scene,
) {
  pen.save()
  pen.global_composite_operation = :lighter
  for lamp in Lamp.all {
    scratch.save()
    scratch.clear_rect(0, 0, stage.width, stage.wall_bottom())
    paint_band(scratch, stage, scene, lamp)
    scratch.global_composite_operation = :destination_out
    dim_the_ends(scratch, stage)
    cut_shadow(scratch, stage, scene, lamp)
    scratch.restore()
    pen.global_alpha = mix(0.76, mix(0.84, 1.0, scene.glow.at(lamp)), scene.spread)
    pen.draw_image(scratch.canvas, 0, 0, stage.width, stage.wall_bottom())
  }

  if not stage.is_narrow() {
    scratch.clear_rect(0, 0, stage.width, stage.wall_bottom())
    for lamp in Lamp.all { paint_emblems(scratch, stage, scene, lamp) }

    pen.global_alpha = 0.5 * scene.spread * scene.spread
    pen.draw_image(scratch.canvas, 0, 0, stage.width, stage.wall_bottom())
  }

  pen.restore()
}

// A lamp's subject shines at each end of its band. It's light, so that only letters are ever dark.
fn paint_emblems(pen: CanvasRenderingContext2D, stage: Layout, scene: Scene, lamp: Lamp) {
  size = min(stage.width * 0.05, stage.band_height() * 0.55)
  y = stage.band_y(lamp, scene.spread)
  pen.save()
  pen.font = "{size}px sans-serif"
  pen.text_align = :center
  pen.text_baseline = :middle
  for x in [stage.width * 0.1, stage.width * 0.9] {
    pen.global_composite_operation = :source_over
    pen.fill_text(scene.emblems.at(lamp), x, y)

    // Painting over the emoji leaves just its outline, filled with the lamp's color.
    pen.global_composite_operation = :source_atop
    pen.fill_style = light_of(lamp).lightened(0.3).css()
    pen.fill_rect(x - size, y - size, size * 2.0, size * 2.0)
  }

  pen.restore()
}

fn paint_band(pen: CanvasRenderingContext2D, stage: Layout, scene: Scene, lamp: Lamp) {
  middle = stage.band_y(lamp, scene.spread)
  reach = stage.band_height() * mix(1.5, 0.6, scene.spread)
  band = pen.create_linear_gradient(0, middle - reach, 0, middle + reach)
  for (offset, strength) in [(0.0, spill), (0.08, 0.24), (0.18, 0.72), (0.28, 0.93), (0.5, 1.0)] {
    band.add_color_stop(offset, light_of(lamp).css(strength))
    band.add_color_stop(1.0 - offset, light_of(lamp).css(strength))
  }

  pen.fill_style = band
  pen.fill_rect(0, 0, stage.width, stage.wall_bottom())
}

fn dim_the_ends(pen: CanvasRenderingContext2D, stage: Layout) {
  (x, y) = (stage.width / 2.0, stage.band_y(:green, 0.0))
  radius = stage.width * (if stage.is_narrow() { 0.8 } else { 0.56 })
  dimming = pen.create_radial_gradient(x, y, 0, x, y, radius)
  for (offset, strength) in [(0.2, 0.0), (0.62, 0.2), (0.82, 0.55), (1.0, 0.92)] {
    dimming.add_color_stop(offset, "rgb(0 0 0 / {strength})")
  }

  pen.fill_style = dimming
  pen.fill_rect(0, 0, stage.width, stage.wall_bottom() + 1.0)
}

fn cut_shadow(pen: CanvasRenderingContext2D, stage: Layout, scene: Scene, lamp: Lamp) {
  letters = scene.sprites.sum(sprite => darkness(sprite, lamp))
  var closed_place = (F64(stage.stands) - letters) / 2.0
  for sprite in scene.sprites {
    depth = darkness(sprite, lamp)
    if depth == 0.0 { continue }
    x = stage.x_of(mix(sprite.place, closed_place, scene.closeness))
    closed_place += depth
    pen.save()
    alphabet.center_on(pen, x, stage.band_y(lamp, scene.spread), stage.letter_scale() * 0.94)

    // The wider, fainter strokes make a soft edge.
    for (extra, strength) in [(7.0, 0.1), (3.5, 0.28), (0.0, 1.0)] {
      alphabet.stroke(
        pen,
        sprite.letter,
        alphabet.thickness + extra,
        "rgb(0 0 0 / {strength * depth})",
      )
    }

    pen.restore()
  }
}

fn darkness(sprite: Sprite, lamp: Lamp) -> F64 { sprite.presence * sprite.blocking.at(lamp) }
