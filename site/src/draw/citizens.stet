// The citizens, and the routes that they mean to take.
import browser
import ../rules/crowd { Crowd, lifted_ticks }
import ../rules/diary { Entry, Figure }
import ../rules/geometry { Point, center_of, point, polygon }
import ./camera { Camera }
import ./ink {
  Pen, alarm, call_blue, dark_ink, draw_in_plane, fill, paper, stroke, trace_circle, trace_line,
  trace_loop, write,
}

// Most are tradesmen and gentlemen, of few sides, and one in eight is a priest.
const ranks: [Size; 8] = [3, 4, 5, 3, 6, 4, 3, 20]
const coats = ["#2f5d9e", "#f2b632", "#ffffff", "#3b3f58", "#79aee0"]

pub fn draw_routes(pen: Pen, crowd: Crowd) {
  for citizen in crowd.citizens {
    walk = citizen.walk() else continue
    pen.begin_path()
    trace_line(pen, walk.stones_ahead().map(center_of))
    stroke(pen, if walk.call is none { "rgb(47 93 158 / 0.13)" } else { call_blue }, 0.16)
  }
}

pub fn draw_citizens(pen: Pen, camera: Camera, entry: Entry, time: F64) {
  for number, figure in entry.figures {
    match figure.mood {
      :indoors => continue
      :walking | :feeling => draw_body(pen, number, figure)
      :called => draw_called(pen, number, figure)
      :lifted(since) =>
        draw_lifted(pen, camera, number, figure, (time - F64(since)) / F64(lifted_ticks))
    }

    if not entry.cut_off.walkers.has(number) { draw_remarks(pen, figure, is_cut_off: false) }
  }

  // These go on top, so that no neighbor hides a "!".
  for number in entry.cut_off.walkers { draw_remarks(pen, entry.figures[number], is_cut_off: true) }
}

fn draw_body(pen: Pen, number: Size, figure: Figure, size: F64 = 1.0, spin: F64 = 0.0) {
  sides = ranks[number % ranks.size]
  facing = F64(figure.heading.dy).atan2(F64(figure.heading.dx)) + spin
  corners = polygon(figure.place, size * (0.33 + 0.6 / F64(sides)), sides, facing)
  pen.begin_path()
  trace_loop(pen, corners)
  fill(pen, coats[number % coats.size])
  stroke(pen, dark_ink, 0.07)

  // A Flatlander's one eye is at a corner.
  pen.begin_path()
  trace_circle(pen, figure.place.mix(corners[0], 0.62), 0.1 * size)
  fill(pen, "white")
  stroke(pen, dark_ink, 0.05)
}

// The second is half a stone off the first each way, so it's clear of those on the next stones too.
const first_remark = point(0.5, -0.72)
const second_remark = point(0.0, -1.22)

// Someone who has both keeps the first place for their "!".
fn draw_remarks(pen: Pen, figure: Figure, is_cut_off: Bool) {
  if figure.mood == :feeling {
    draw_remark(pen, figure, "?", dark_ink, if is_cut_off { second_remark } else { first_remark })
  }

  if is_cut_off { draw_remark(pen, figure, "!", alarm, first_remark) }
}

fn draw_remark(pen: Pen, figure: Figure, remark: Str, color: Str, offset: Point) {
  bubble = figure.place + offset
  pen.begin_path()
  trace_circle(pen, bubble, 0.38)
  fill(pen, color)
  write(pen, remark, bubble + point(0.0, 0.04), 0.66, paper, style: "bold")
}

// A bubble would be too small to see on a phone, so they have a halo.
fn draw_called(pen: Pen, number: Size, figure: Figure) {
  pen.begin_path()
  trace_circle(pen, figure.place, 0.85)
  stroke(pen, "white", 0.2)
  fill(pen, call_blue)
  draw_body(pen, number, figure)
}

// They tumble upward out of the plane, and leave a mark where they stood.
fn draw_lifted(pen: Pen, camera: Camera, number: Size, figure: Figure, progress: F64) {
  risen = (progress * 2.0).clamp(0.0, 1.0)
  pen.global_alpha = (1.0 - progress).clamp(0.0, 1.0)
  draw_burst(pen, figure.place, 0.6 + risen.sqrt())

  pen.global_alpha = 1.0 - risen * risen
  draw_in_plane(pen, camera, z: 9.0 * risen)
  draw_body(pen, number, figure, size: 1.0 + 2.2 * risen, spin: 7.0 * risen)
  draw_in_plane(pen, camera)
  pen.global_alpha = 1
}

fn draw_burst(pen: Pen, center: Point, radius: F64) {
  pen.begin_path()
  for tip in polygon(center, radius, 10) { trace_line(pen, [center.mix(tip, 0.7), tip]) }
  stroke(pen, paper, 0.26)
  stroke(pen, alarm, 0.12)
}
