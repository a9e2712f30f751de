// The visitors as Flatland sees them.
import browser
import ../rules/outline { Outline }
import ../rules/paving { Stone }
import ./ink { Pen, fill, stroke, tint, trace_loop }

pub fn trace_outline(pen: Pen, outline: Outline) {
  pen.begin_path()
  for points in outline.loops { trace_loop(pen, points) }
}

// The fill comes second, so that it hides the edges where two parts of a solid overlap.
pub fn draw_outline(pen: Pen, outline: Outline, hue: F64, edge: F64 = 0.2) {
  trace_outline(pen, outline)
  stroke(pen, tint(hue, 36.0), edge)
  fill(pen, tint(hue, 68.0))
}

pub fn shade_stones(pen: Pen, stones: [Stone], color: Str) {
  pen.begin_path()
  for stone in stones { pen.rect(F64(stone.x) - 0.5, F64(stone.y) - 0.5, 1, 1) }
  fill(pen, color)
}
