// Paints a whole scene, from the back of the stage to the front.
import browser
import ./confetti
import ./footlights
import ./glassware
import ./layout { Layout }
import ./motion { Scene }
import ./scenery
import ./wall

pub fn paint(
  pen: CanvasRenderingContext2D,
  scratch: CanvasRenderingContext2D,
  stage: Layout,
  scene: Scene,
) {
  fit(pen, stage.width, stage.height)
  fit(scratch, stage.width, stage.wall_bottom())
  pen.fill_style = "#08050c"
  pen.fill_rect(0, 0, stage.width, stage.height)
  wall.paint(pen, scratch, stage, scene)
  scenery.paint_floor(pen, stage)
  footlights.paint_beams(pen, stage, scene)
  glassware.paint(pen, stage, scene)
  footlights.paint_lamps(pen, stage, scene)
  confetti.paint(pen, stage, scene.applause)
  scenery.paint_curtains(pen, stage)
}

// Gives the canvas enough pixels to be sharp, and lets the pen work in CSS pixels.
fn fit(pen: CanvasRenderingContext2D, width: F64, height: F64) {
  ratio = min(window.device_pixel_ratio, 2.0)
  columns = (width * ratio).to_int_clamped(1, 8192)
  rows = (height * ratio).to_int_clamped(1, 8192)
  canvas = pen.canvas
  if canvas.width != columns or canvas.height != rows {
    canvas.width = columns
    canvas.height = rows
  }

  pen.set_transform(F64(columns) / width, 0, 0, F64(rows) / height, 0, 0)
}
