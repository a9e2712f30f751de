// A canvas that tilts up from the flat town, and can be dragged to look from any side.
import browser
import ../draw/ink { Pen }
import ../draw/spaceland { Viewpoint, draw_spaceland }
import ../game
import ../replay
import ./frames { animate }

const rising_seconds = 2.5
const radians_per_pixel = 0.006

var viewpoint = Viewpoint {}

fn replay_frame(pen: Pen, seconds: F64) {
  if @viewpoint.risen == 1.0 { replay.pass_time(seconds) }
  @viewpoint.risen = min(1.0, @viewpoint.risen + seconds / rising_seconds)
  draw_spaceland(pen, game.day, game.diary, replay.time, @viewpoint)
}

fn swing(dx: F64, dy: F64) {
  @viewpoint.turn -= dx * radians_per_pixel
  @viewpoint.tilt = (@viewpoint.tilt - dy * radians_per_pixel).clamp(0.2, 1.5)
}

fn show_replay(canvas: HTMLCanvasElement) {
  @viewpoint = Viewpoint { risen: if prefers_stillness() { 1.0 } else { 0.0 } }
  replay.start()
  await animate(canvas, replay_frame)
}

fn prefers_stillness() -> Bool { Window.matches_media("(prefers-reduced-motion: reduce)") }

pub view Overlook() {
  var is_dragging = false

  <canvas
    id="overlook"
    role="application"
    aria-label="The town from above"
    tabindex="0"
    on.mount={await show_replay(element)}
    on.pointerdown={@is_dragging = event.button == 0}
    on.pointermove={if @is_dragging { swing(event.dx, event.dy) }}
    on.pointerup={@is_dragging = false}
    on.pointercancel={@is_dragging = false}
    on.keydown.left.prevent={swing(-20.0, 0.0)}
    on.keydown.right.prevent={swing(20.0, 0.0)}
    on.keydown.up.prevent={swing(0.0, -20.0)}
    on.keydown.down.prevent={swing(0.0, 20.0)}
  ></canvas>
}
