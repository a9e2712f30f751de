// The town from above, which can be dragged to look from any side. In the morning it shows the
// parade, and at dusk it tilts up from the flat view and replays the day.
import browser
import ../draw/ink { Pen }
import ../draw/spaceland { Viewpoint, draw_spaceland }
import ../game
import ../replay
import ./frames { animate }

const rising_seconds = 2.5
const radians_per_pixel = 0.006

var viewpoint = Viewpoint {}

fn parade_frame(pen: Pen, seconds: F64) {
  if not prefers_stillness() { game.pass_time(seconds) }
  draw_spaceland(pen, game.day, game.diary, game.shown_time(), @viewpoint)
}

fn replay_frame(pen: Pen, seconds: F64) {
  if @viewpoint.risen == 1.0 { replay.pass_time(seconds) }
  @viewpoint.risen = min(1.0, @viewpoint.risen + seconds / rising_seconds)
  draw_spaceland(pen, game.day, game.diary, replay.time, @viewpoint)
}

fn swing(dx: F64, dy: F64) {
  @viewpoint.turn -= dx * radians_per_pixel
  @viewpoint.tilt = (@viewpoint.tilt - dy * radians_per_pixel).clamp(0.2, 1.5)
}

fn show(canvas: HTMLCanvasElement) {
  if game.phase == :morning {
    @viewpoint = Viewpoint { risen: 1.0 }
    await animate(canvas, parade_frame)
  } else {
    Window.scroll_into_view("overlook")
    @viewpoint = Viewpoint { risen: if prefers_stillness() { 1.0 } else { 0.0 } }
    replay.start(is_moving: not prefers_stillness())
    await animate(canvas, replay_frame)
  }
}

fn prefers_stillness() -> Bool { Window.matches_media("(prefers-reduced-motion: reduce)") }

pub view Overlook() {
  var is_dragging = false

  <canvas
    id="overlook"
    role="application"
    aria-label="The town from above"
    tabindex="0"
    on.mount={await show(element)}
    on.pointerdown={@is_dragging = event.button == 0}
    on.pointermove={if @is_dragging { swing(event.dx, event.dy) }}
    on.pointerup={@is_dragging = false}
    on.pointercancel={@is_dragging = false}
    on.keydown.left.prevent={swing(-20.0, 0.0)}
    on.keydown.right.prevent={swing(20.0, 0.0)}
    on.keydown.up.prevent={swing(0.0, -20.0)}
    on.keydown.down.prevent={swing(0.0, 20.0)}
  ></canvas>
}
