// The loop that keeps a canvas moving.
import browser
import ../draw/ink { Pen }

// A hidden tab gets no frames, so a long gap counts as a short one, and the town waits.
const longest_frame_seconds = 0.25

// Runs `draw` in every frame, with the seconds since the one before.
pub fn animate(canvas: HTMLCanvasElement, draw: fn(Pen, F64)) {
  pen = canvas.get_context("2d") else return
  draw(pen, 0.0)
  var last_frame = await Window.next_frame()
  loop {
    now = await Window.next_frame()
    draw(pen, min((now - last_frame) / 1000.0, longest_frame_seconds))
    last_frame = now
  }
}
