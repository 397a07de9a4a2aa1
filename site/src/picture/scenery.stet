// The parts of the theater that never move.
import browser
import ./layout { Layout }

pub fn paint_floor(pen: CanvasRenderingContext2D, stage: Layout) {
  back = stage.wall_bottom()
  boards = pen.create_linear_gradient(0, back, 0, stage.height)
  boards.add_color_stop(0, "#0d0810")
  boards.add_color_stop(1, "#1e1212")
  pen.fill_style = boards
  pen.fill_rect(0, back - 1.0, stage.width, stage.height)

  pen.stroke_style = "rgb(0 0 0 / 0.4)"
  pen.line_width = 1
  pen.begin_path()
  for seam in -9..=9 {
    pen.move_to(stage.width * (0.5 + F64(seam) * 0.055), back)
    pen.line_to(stage.width * (0.5 + F64(seam) * 0.1), stage.height)
  }

  pen.stroke()
}

pub fn paint_curtains(pen: CanvasRenderingContext2D, stage: Layout) {
  paint_left_curtain(pen, stage)
  pen.save()
  pen.translate(stage.width, 0)
  pen.scale(-1, 1)
  paint_left_curtain(pen, stage)
  pen.restore()
  paint_valance(pen, stage)
}

// The folds are painted from the innermost out, and each is gathered in at the tie.
fn paint_left_curtain(pen: CanvasRenderingContext2D, stage: Layout) {
  tie = stage.height * 0.66
  for share in [1.0, 0.78, 0.55, 0.3] {
    edge = stage.curtain_width() * share
    pen.fill_style = velvet(pen.create_linear_gradient(0, 0, edge * 1.2, 0))
    pen.begin_path()
    pen.move_to(-2, 0)
    pen.line_to(edge * 1.15, 0)
    pen.quadratic_curve_to(edge * 1.15, tie * 0.7, edge * 0.45, tie)
    pen.quadratic_curve_to(edge, tie * 1.2, edge, stage.height + 2.0)
    pen.line_to(-2, stage.height + 2.0)
    pen.fill()
    pen.stroke_style = "rgb(20 0 6 / 0.7)"
    pen.line_width = 1.5
    pen.stroke()
  }

  pen.fill_style = "#b98d3e"
  pen.begin_path()
  pen.round_rect(-4, tie - 3.0, stage.curtain_width() * 0.5 + 6.0, 6, [3.0])
  pen.fill()
}

fn paint_valance(pen: CanvasRenderingContext2D, stage: Layout) {
  swags = if stage.is_narrow() { 5 } else { 7 }
  (span, drop) = (stage.width / F64(swags), stage.wall_top())
  for swag in 0..swags {
    left = span * F64(swag)
    for (share, hem) in [(1.0, "#b98d3e"), (0.68, "#33050f"), (0.36, "#33050f")] {
      pen.fill_style = velvet(pen.create_linear_gradient(0, -drop * 0.3, 0, drop * share))
      pen.stroke_style = hem
      pen.line_width = 1.5
      pen.begin_path()
      pen.move_to(left, -2)
      pen.bezier_curve_to(
        left,
        drop * share * 1.25,
        left + span,
        drop * share * 1.25,
        left + span,
        -2,
      )
      pen.fill()
      pen.stroke()
    }
  }
}

fn velvet(fold: CanvasGradient) -> CanvasGradient {
  fold.add_color_stop(0, "#26040c")
  fold.add_color_stop(0.7, "#7c1428")
  fold.add_color_stop(1, "#400815")
  fold
}
