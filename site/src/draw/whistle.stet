// The whistle's earshot while it's raised, and its sound once it's blown.
import browser
import ../rules/clock { ticks_per_second }
import ../rules/crowd { Crowd }
import ../rules/diary { Figure }
import ../rules/geometry { Point, center_of, polygon }
import ../rules/paving { Stone, columns, rows }
import ../rules/whistle { Blow, earshot, stones_in_earshot }
import ./ink { Pen, call_blue, fill, stroke, trace_circle, trace_line }
import ./slices { shade_stones, trace_edge_of }

const ringing_ticks = 2.0 * F64(ticks_per_second)

// Nothing else in town has this color.
const aim_pink = "#e6007e"

// Hearing goes by whole stones, so those are drawn and not a circle. Whoever would hear is ringed.
pub fn draw_earshot(pen: Pen, stone: Stone, crowd: Crowd, figures: [Figure]) {
  stones = stones_in_earshot(stone)
  shade_stones(pen, stones, "rgb(70 140 255 / 0.25)")
  trace_edge_of(pen, Set.of(stones))
  stroke(pen, call_blue, 0.14)

  var places = List<Point>()
  for number, citizen in crowd.citizens {
    if citizen.hears(stone) { places.push(figures[number].place) }
  }

  draw_rings(pen, places)
  draw_crosshairs(pen, stone)
}

// No ring is drawn inside another, so a knot of walkers has one line round it, and no tangle.
fn draw_rings(pen: Pen, places: [Point]) {
  pen.save()
  for place in places {
    pen.begin_path()
    pen.rect(-0.5, -0.5, columns, rows)
    trace_circle(pen, place, 0.95)
    pen.clip(fill_rule: :evenodd)
  }

  pen.begin_path()
  for place in places { trace_circle(pen, place, 1.1) }
  stroke(pen, "white", 0.5)
  stroke(pen, call_blue, 0.26)
  pen.restore()
}

fn trace_frame(pen: Pen, stone: Stone) {
  pen.begin_path()
  pen.rect(F64(stone.x) - 0.5, F64(stone.y) - 0.5, 1, 1)
}

// These go over the rings but under the walkers, whom they'd hide.
fn draw_crosshairs(pen: Pen, stone: Stone) {
  center = center_of(stone)
  trace_frame(pen, stone)
  for tip in polygon(center, 3.0, 4) { trace_line(pen, [center.mix(tip, 0.2), tip]) }
  stroke(pen, "white", 0.56)
  stroke(pen, aim_pink, 0.32)
}

// The stone's edge is drawn again over the walkers, who would hide it.
pub fn draw_aim(pen: Pen, stone: Stone) {
  trace_frame(pen, stone)
  stroke(pen, aim_pink, 0.26)
}

// Each blow marks its stone for a while, and rings spread from there to the end of its earshot.
pub fn draw_blows(pen: Pen, blows: [Blow], time: F64) {
  for blow in blows {
    // The picture runs up to a tick behind, and a blow in a pause has to show at once.
    progress = (time - F64(blow.tick - 1)) / ringing_ticks
    if not 0.0 <= progress < 1.0 { continue }
    pen.global_alpha = min(1.0, 3.0 * (1.0 - progress))
    pen.begin_path()
    for ring in [1.0, 2.0, 3.0] {
      trace_circle(pen, center_of(blow.stone), F64(earshot) * ring * (1.0 + progress) / 6.0)
    }

    stroke(pen, call_blue, 0.2)
    pen.begin_path()
    trace_circle(pen, center_of(blow.stone), 0.45)
    fill(pen, call_blue)
    pen.global_alpha = 1
  }
}
