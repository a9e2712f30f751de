// The ropes that are laid, and the one in the warden's hand.
import browser
import ../rules/geometry { center_of }
import ../rules/paving { Stone }
import ../rules/rope { Rope, longest_rope }
import ./ink { Pen, dark_ink, fill, stroke, trace_circle, trace_line }

const hemp = "#e0a63c"
const refused = "#c2271d"

pub data Hand { cursor: Stone?, anchor: Stone?, pending: Rope?, pointed_at: Rope?, whistle: Stone? }

pub fn draw_rope(pen: Pen, rope: Rope, color: Str = hemp) {
  pen.begin_path()
  trace_line(pen, [center_of(rope.from), center_of(rope.to)])
  stroke(pen, "#54381a", 0.36)
  stroke(pen, color, 0.24)
  stroke(pen, "rgb(84 56 26 / 0.55)", 0.13, dashes: [0.04, 0.34])
  for end in [rope.from, rope.to] { draw_post(pen, end) }
}

fn draw_post(pen: Pen, stone: Stone) {
  pen.begin_path()
  trace_circle(pen, center_of(stone), 0.3)
  fill(pen, "#fbf6e8")
  stroke(pen, "#54381a", 0.16)
}

pub fn draw_hand(pen: Pen, hand: Hand, has_spare: Bool) {
  if hand.pointed_at is some(rope) { draw_rope(pen, rope, color: "white") }
  if hand.anchor is some(anchor) {
    pen.begin_path()
    trace_circle(pen, center_of(anchor), F64(longest_rope))
    stroke(pen, "rgb(84 56 26 / 0.4)", 0.07, dashes: [0.2, 0.4])
    draw_post(pen, anchor)
  }

  if hand.pending is some(rope) {
    pen.global_alpha = 0.7
    draw_rope(pen, rope, color: if has_spare { hemp } else { refused })
    pen.global_alpha = 1
  }

  if hand.cursor is some(stone) {
    pen.begin_path()
    pen.rect(F64(stone.x) - 0.5, F64(stone.y) - 0.5, 1, 1)
    stroke(pen, dark_ink, 0.08)
  }
}
