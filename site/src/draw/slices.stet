// The visitors as Flatland sees them.
import browser
import ../rules/border { Segment }
import ../rules/geometry { Point, center_of, point }
import ../rules/outline { Outline, slice }
import ../rules/paving { Step, Stone }
import ../rules/solids { Solid }
import ../rules/track { Track }
import ./ink { Pen, fill, prepare, stroke, tint, trace_line, trace_loop }

pub fn trace_border(pen: Pen, border: [Segment]) {
  pen.begin_path()
  for piece in border { trace_line(pen, [piece.from, piece.to]) }
}

fn trace_outline(pen: Pen, outline: Outline) {
  pen.begin_path()
  for points in outline.loops { trace_loop(pen, points) }
}

// The fill comes second, so that it hides the edges where two parts of a solid overlap.
pub fn draw_outline(pen: Pen, outline: Outline, hue: F64, edge: F64 = 0.2) {
  trace_outline(pen, outline)
  stroke(pen, tint(hue, 36.0), edge)
  fill(pen, tint(hue, 68.0))
}

pub fn shade_stones(pen: Pen, stones: [Stone], color: Str) {
  pen.begin_path()
  for stone in stones { pen.rect(F64(stone.x) - 0.5, F64(stone.y) - 0.5, 1, 1) }
  fill(pen, color)
}

pub fn trace_edge_of(pen: Pen, stones: Set<Stone>) {
  pen.begin_path()
  for stone in stones {
    for side in [Step.east, :south, :west, :north] {
      if stone.after(side) is some(neighbor) and stones.has(neighbor) { continue }
      out = point(F64(side.dx), F64(side.dy)) / 2.0
      middle = center_of(stone) + out
      trace_line(pen, [middle - out.perpendicular(), middle + out.perpendicular()])
    }
  }
}

// Tints the stones that a named visitor has yet to cover, and draws a border round them.
pub fn draw_forecast(pen: Pen, spread: Set<Stone>, hue: F64) {
  shade_stones(pen, spread.keys(), tint(hue, 68.0, 0.3))
  trace_edge_of(pen, spread)
  stroke(pen, tint(hue, 45.0), 0.1, dashes: [0.25, 0.25])
}

// One barb, the tip and the other barb. A visitor that has nowhere to go has no arrow.
pub fn arrowhead(track: Track) -> List<Point>? {
  ahead = try (track.to - track.from).normalize()
  barbs = [-0.8, 0.8].map(side => track.to - ahead * 1.2 + ahead.perpendicular() * side)
  [barbs[0], track.to, barbs[1]].list()
}

// An arrow from where a visitor's center is now to the end of its track.
pub fn draw_heading(pen: Pen, center: Point, track: Track, hue: F64) {
  head = arrowhead(track) else return
  pen.begin_path()
  trace_line(pen, [center, track.to])
  trace_line(pen, head)
  stroke(pen, "white", 0.56)
  stroke(pen, tint(hue, 36.0), 0.3)
}

// The warden's sketch of a visitor, which is its present outline and the contours of earlier ones.
pub fn draw_sketch(pen: Pen, earlier: [List<Segment>], present: Outline, hue: F64) {
  size = prepare(pen)
  scale = size / 13.0
  pen.set_transform(scale, 0, 0, scale, size / 2.0, size / 2.0)
  trace_outline(pen, present)
  stroke(pen, tint(hue, 36.0), 0.3)
  fill(pen, tint(hue, 80.0))
  for border in earlier {
    trace_border(pen, border)
    stroke(pen, tint(hue, 36.0, 0.5), 0.08)
  }
}

// The slices at these shares of the way through. There are more of the early ones, which are the
// ones that a warden has to judge by.
const filmstrip_shares = [0.03, 0.08, 0.16, 0.28, 0.42, 0.58, 0.75, 0.92]

// The canvas has a square for each slice.
pub fn draw_filmstrip(pen: Pen, solid: Solid, hue: F64) {
  size = prepare(pen) / F64(filmstrip_shares.size)
  mesh = solid.mesh()
  (_, top) = mesh.bounds()
  for i, share in filmstrip_shares {
    pen.set_transform(size / 13.0, 0, 0, size / 13.0, size * (F64(i) + 0.5), size / 2.0)
    draw_outline(pen, slice(mesh, top.z * share), hue, edge: 0.5)
  }
}
