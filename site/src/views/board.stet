// The canvas that shows the town.
import browser
import ../draw/scene { draw_flatland }
import ../game

// A hidden tab gets no frames, so a long gap counts as a short one, and the town waits.
const longest_frame_seconds = 0.25

fn animate(canvas: HTMLCanvasElement) {
  pen = canvas.get_context("2d") else return
  var last_frame = await Window.next_frame()
  loop {
    now = await Window.next_frame()
    game.pass_time(min((now - last_frame) / 1000.0, longest_frame_seconds))
    last_frame = now
    draw_flatland(pen, game.day, game.diary, game.shown_time())
  }
}

pub view Board() {
  <canvas id="board" role="img" aria-label="The town" on.mount={await animate(element)}></canvas>
}
