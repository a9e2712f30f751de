// The town as it's seen from Spaceland, with the solids that are passing through it.
import browser
import ../rules/border { border_of }
import ../rules/clock { ticks_per_second }
import ../rules/day { Day }
import ../rules/diary { Diary }
import ../rules/geometry { Point3 }
import ../rules/visit { color_of }
import ../rules/visitor { Visitor }
import ./bodies { Half, draw_half }
import ./camera { Camera }
import ./citizens { draw_citizens }
import ./ink { Pen, draw_in_plane, hue_of, prepare, stroke }
import ./ropes { draw_rope }
import ./flatland { town_camera }
import ./slices { draw_outline, trace_border }
import ./streets { draw_buildings, draw_paving, draw_sheet }
import ./whistle { draw_blows }

// `risen` runs from 0, for the warden's own flat view, to 1, where the angles apply in full.
pub data Viewpoint { risen: F64 = 0.0, tilt: F64 = 1.04, turn: F64 = -0.3 }

// A solid shows for this long before it arrives and after it has left, and fades at either end.
const margin_ticks = 6.0 * F64(ticks_per_second)
const fade_ticks = 2.0 * F64(ticks_per_second)

pub fn draw_spaceland(pen: Pen, day: Day, diary: Diary, time: F64, viewpoint: Viewpoint) {
  risen = viewpoint.risen * viewpoint.risen * (3.0 - 2.0 * viewpoint.risen)

  // The view backs away before it turns, so that the town's corners stay in the picture.
  zoom = 1.0 - 0.15 * risen.sqrt()
  camera = town_camera(prepare(pen), zoom, viewpoint.tilt * risen, viewpoint.turn * risen * risen)
  centers = day.visits.map(visit => visit.visitor.center_at(time))
  far_to_near = List
    .filled_by(day.visits.size, i => i)
    .sorted_by(i => camera.view_of(Point3.of(centers[i], 0.0)).z)

  draw_in_plane(pen, camera)
  draw_sheet(pen)
  for i in far_to_near {
    draw_visitor(pen, camera, day.visits[i].visitor, hue_of(color_of(i)), time, :below, risen)
  }

  draw_plane(pen, camera, day, diary, time)
  for i in far_to_near {
    draw_visitor(pen, camera, day.visits[i].visitor, hue_of(color_of(i)), time, :above, risen)
  }
}

fn draw_plane(pen: Pen, camera: Camera, day: Day, diary: Diary, time: F64) {
  entry = diary.at(time)

  // A second, thin sheet veils whatever has gone through.
  pen.global_alpha = 0.6
  draw_sheet(pen)
  pen.global_alpha = 1
  draw_paving(pen)
  draw_buildings(pen)
  for number, visit in day.visits {
    if presence(visit.visitor, time) == 0.0 { continue }
    draw_outline(pen, visit.visitor.outline_at(time), hue_of(color_of(number)), edge: 0.3)
  }

  for rope in entry.ropes { draw_rope(pen, rope) }
  draw_blows(pen, day.blows, time)
  draw_citizens(pen, camera, entry, time)
}

fn presence(visitor: Visitor, time: F64) -> F64 {
  ticks_away = max(F64(visitor.arrival) - time, time - F64(visitor.departure()))
  ((margin_ticks - ticks_away) / fade_ticks).clamp(0.0, 1.0)
}

fn draw_visitor(
  pen: Pen,
  camera: Camera,
  visitor: Visitor,
  hue: F64,
  time: F64,
  half: Half,
  risen: F64,
) {
  opacity = presence(visitor, time) * min(1.0, 1.5 * risen)
  if opacity == 0.0 { return }
  pen.global_alpha = opacity
  draw_half(pen, camera, visitor.mesh, visitor.shift_at(time), half, hue)
  if half == :above {
    // The slice is traced again on top, as if the solid were glass.
    draw_in_plane(pen, camera)
    trace_border(pen, border_of(visitor.outline_at(time)))
    stroke(pen, "rgb(255 255 255 / 0.75)", 0.12)
  }

  pen.global_alpha = 1
}
