// The three lamps at the front of the stage, and their beams.
import browser
import math { tau }
import ../rules/light { Lamp }
import ./colors { Color, light_of }
import ./glassware { brass }
import ./layout { Layout, side_of }
import ./motion { Scene, mix }

fn lens_radius(stage: Layout) -> F64 { stage.height * 0.036 }

fn position(stage: Layout, scene: Scene, lamp: Lamp) -> (F64, F64) {
  gap = mix(lens_radius(stage) * 2.5, stage.width * 0.24, scene.spread)
  (stage.width / 2.0 + side_of(lamp) * gap, stage.height * 0.945)
}

pub fn paint_beams(pen: CanvasRenderingContext2D, stage: Layout, scene: Scene) {
  pen.save()
  pen.global_composite_operation = :lighter
  for lamp in Lamp.all {
    (x, y) = position(stage, scene, lamp)
    haze = pen.create_linear_gradient(0, y, 0, stage.wall_bottom())
    haze.add_color_stop(0, light_of(lamp).css(0.1))
    haze.add_color_stop(1, light_of(lamp).css(0.006))
    pen.fill_style = haze

    // Fans of several widths overlap, which softens the beam's edges.
    for share in [0.34, 0.42, 0.5] {
      pen.begin_path()
      pen.move_to(x - lens_radius(stage) * 0.8, y)
      pen.line_to(stage.width * (0.5 - share), stage.wall_bottom())
      pen.line_to(stage.width * (0.5 + share), stage.wall_bottom())
      pen.line_to(x + lens_radius(stage) * 0.8, y)
      pen.fill()
    }
  }

  pen.restore()
}

pub fn paint_lamps(pen: CanvasRenderingContext2D, stage: Layout, scene: Scene) {
  for lamp in Lamp.all {
    (x, y) = position(stage, scene, lamp)
    pen.save()
    pen.translate(x, y)
    pen.scale(lens_radius(stage), lens_radius(stage))
    pen.rotate(-side_of(lamp) * scene.spread * 0.3)
    paint_lamp(pen, light_of(lamp))
    pen.restore()
  }
}

// The lens is at the origin, and has a radius of 1.
fn paint_lamp(pen: CanvasRenderingContext2D, color: Color) {
  pen.fill_style = brass(pen, 0.0, 1.15)
  pen.fill_rect(-0.12, 1, 0.24, 1.2)
  pen.fill(Path2D("M-1.15 0 A1.15 0.5 0 0 1 1.15 0 A1.15 1.2 0 0 1 -1.15 0"))
  pen.fill_style = color.css()
  pen.begin_path()
  pen.ellipse(0, 0, 1, 0.38, 0, 0, tau)
  pen.fill()

  pen.scale(1, 0.55)
  flare = pen.create_radial_gradient(0, 0, 0, 0, 0, 3)
  flare.add_color_stop(0, color.lightened(0.85).css())
  flare.add_color_stop(0.28, color.css(0.45))
  flare.add_color_stop(1, color.css(0.0))
  pen.global_composite_operation = :lighter
  pen.fill_style = flare
  pen.fill_rect(-3, -3, 6, 6)
}
