// The canvas, and the loop that keeps it up to date.
import browser
import page
import ./picture/layout { Layout, layout_within }
import ./picture/motion { Cue, Scene }
import ./picture/painter
import ./rules/light { Lamp }
import ./rules/rows { Glass, shadow }
import ./rules/spelling { spell }

pub fn prefers_stillness() -> Bool { Window.matches_media("(prefers-reduced-motion: reduce)") }

// The children lie over the stands, and get their measurements as CSS variables.
pub view Stage(cue: Cue, stands: Int, children: view()) {
  var size = (0.0, 0.0)
  live layout = layout_within(@size.0, @size.1, stands)
  live latest_cue = cue

  // The sortable list moves the controls of a glass that's dragged, and the painted glass follows.
  fn dragged_place() -> F64? {
    stage = try @layout
    left = (try page.rect(".over-stands .lifted")).x - (try page.rect(".over-stands")).x
    (left / stage.pitch()).clamp(-0.3, F64(stage.stands) - 0.7)
  }

  fn animate(canvas: HTMLCanvasElement) {
    ResizeObserver(_ => @size = (F64(canvas.client_width), F64(canvas.client_height)))
      .observe(canvas)
    pen = canvas.get_context("2d") else return
    scratch = document.create_element("canvas").get_context("2d") else return
    var scene = Scene {}, painted_scene = Scene {}, painted_stage: Layout? = none
    var last_frame = await Window.next_frame()
    loop {
      now = await Window.next_frame()

      // A step of a minute skips to the end of any movement.
      seconds = if prefers_stillness() { 60.0 } else { (now - last_frame) / 1000.0 }
      scene.follow(Cue { ..@latest_cue, dragged_place: dragged_place() }, seconds)
      last_frame = now
      if @layout is some(stage) and (painted_stage != stage or painted_scene != scene) {
        painter.paint(pen, scratch, stage, scene)
        painted_stage = stage
        painted_scene = copy scene
      }
    }
  }

  <div class="stage">
    <canvas
      role="img"
      aria-label={describe(cue.glasses)}
      on.mount={await animate(element)}
    ></canvas>
    if @layout is some(stage) {
      <div
        class="over-stands"
        style.left="{stage.x_of(-0.5)}px"
        style.top="{stage.glass_top()}px"
        style.width="{stage.pitch() * F64(stands)}px"
        style.--pitch="{stage.pitch()}px"
        style.--glass-height="{stage.glass_height()}px"
        style.--control-height="{stage.control_height()}px"
      >
        children()
      </div>
    }
  </div>
}

fn describe(glasses: [Glass]) -> Text {
  readings = Lamp.all.map(lamp => {
    letters = spell(shadow(glasses, lamp))
    "The {lamp.name} lamp casts {if letters.is_empty() { "nothing" } else { letters }}."
  })

  readings.join(" ")
}
