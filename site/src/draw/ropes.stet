// The ropes that are laid, and the one in the warden's hand.
import browser
import ../rules/geometry { Point, center_of, point }
import ../rules/paving { Stone }
import ../rules/rope { Rope, Ropes, longest_rope }
import ../rules/slide { Slide }
import ./ink { Pen, alarm, dark_ink, fill, stroke, trace_circle, trace_line }

const hemp = "#e0a63c"

pub data Hand {
  cursor: Stone?,
  anchor: Stone? = none,
  pending: Rope? = none,
  slide: Slide? = none,
  pointed_at: Rope? = none,
  whistle: Stone? = none,
}

pub fn draw_rope(pen: Pen, rope: Rope, color: Str = hemp) {
  draw_length(pen, [center_of(rope.from), center_of(rope.to)], color)
}

fn draw_length(pen: Pen, ends: [Point], color: Str) {
  pen.begin_path()
  trace_line(pen, ends)
  stroke(pen, "#54381a", 0.36)
  stroke(pen, color, 0.24)
  stroke(pen, "rgb(84 56 26 / 0.55)", 0.13, dashes: [0.04, 0.34])
  for end in ends { draw_post(pen, end) }
}

fn draw_post(pen: Pen, center: Point) {
  pen.begin_path()
  trace_circle(pen, center, 0.3)
  fill(pen, "#fbf6e8")
  stroke(pen, "#54381a", 0.16)
}

// The ropes that would move are still in force, so they turn white where they lie.
fn draw_slide(pen: Pen, slide: Slide, ropes: Ropes) {
  moving = ropes.laid.filter(rope => slide.moves(rope.from) or slide.moves(rope.to))
  for rope in moving { draw_rope(pen, rope, color: "white") }

  color = if slide.snag_in(ropes) is none { hemp } else { alarm }
  pen.global_alpha = 0.7
  for rope in moving {
    places = [slide.place_of(rope.from), slide.place_of(rope.to)]
    draw_length(pen, places.map(((x, y)) => point(F64(x), F64(y))), color)
  }

  pen.global_alpha = 1
}

pub fn draw_hand(pen: Pen, hand: Hand, ropes: Ropes) {
  if hand.slide is some(slide) { draw_slide(pen, slide, ropes) }
  if hand.pointed_at is some(rope) { draw_rope(pen, rope, color: "white") }
  if hand.anchor is some(anchor) {
    pen.begin_path()
    trace_circle(pen, center_of(anchor), F64(longest_rope))
    stroke(pen, "rgb(84 56 26 / 0.4)", 0.07, dashes: [0.2, 0.4])
    draw_post(pen, center_of(anchor))
  }

  if hand.pending is some(rope) {
    pen.global_alpha = 0.7
    draw_rope(pen, rope, color: if ropes.spare > 0 { hemp } else { alarm })
    pen.global_alpha = 1
  }

  if hand.cursor is some(stone) {
    pen.begin_path()
    pen.rect(F64(stone.x) - 0.5, F64(stone.y) - 0.5, 1, 1)
    stroke(pen, dark_ink, 0.08)
  }
}
