// The town as its warden sees it, in which a visitor is only an outline.
import browser
import ../rules/day { Day }
import ../rules/diary { Entry }
import ../rules/geometry { point, point3 }
import ../rules/paving { columns, rows }
import ../rules/visit { color_of }
import ./camera { Camera }
import ./citizens { draw_citizens, draw_routes }
import ./ink { Pen, draw_in_plane, hue_of, prepare, tint }
import ./ropes { Hand, draw_hand, draw_rope }
import ./slices { draw_forecast, draw_heading, draw_outline, shade_stones }
import ./streets { draw_buildings, draw_door_marks, draw_paving, draw_sheet }
import ./whistle { draw_aim, draw_blows, draw_earshot }

const town_center = point3(F64(columns - 1) / 2.0, F64(rows - 1) / 2.0, 0.0)

// With no zoom, tilt or turn, the town exactly fills a canvas that's `width` pixels wide.
pub fn town_camera(width: F64, zoom: F64 = 1.0, tilt: F64 = 0.0, turn: F64 = 0.0) -> Camera {
  scale = width / F64(columns)
  center = point(F64(columns), F64(rows)) * scale / 2.0
  Camera(town_center, center, scale * zoom, tilt, turn)
}

// `time` is in ticks.
pub fn draw_flatland(pen: Pen, day: Day, entry: Entry, time: F64, hand: Hand) {
  camera = town_camera(prepare(pen))
  draw_in_plane(pen, camera)
  draw_sheet(pen)
  draw_paving(pen)
  draw_routes(pen, day.crowd)
  draw_buildings(pen)
  for number, visit in day.visits {
    if not visit.visitor.is_present(day.tick) { continue }
    hue = hue_of(color_of(number))
    if visit.forecast(day.tick) is some(spread) { draw_forecast(pen, spread, hue) }
    shade_stones(pen, visit.visitor.covered_at(day.tick), tint(hue, 62.0, 0.3))
    draw_outline(pen, visit.visitor.outline_at(time), hue)
    if visit.known_track() is some(track) {
      draw_heading(pen, visit.visitor.center_at(time), track, hue)
    }
  }

  draw_door_marks(pen, entry.cut_off.doors)
  for rope in day.ropes.laid { draw_rope(pen, rope) }
  draw_hand(pen, hand, day.ropes)
  draw_blows(pen, day.blows, time)
  if hand.whistle is some(stone) { draw_earshot(pen, stone, day.crowd, entry.figures) }
  draw_citizens(pen, camera, entry, time)
  if hand.whistle is some(stone) { draw_aim(pen, stone) }
}
