// Puts the whole picture together.
import browser
import ../rules/day { Day }
import ../rules/diary { Diary }
import ../rules/geometry { point, point3 }
import ../rules/paving { columns, rows }
import ./camera { Camera }
import ./citizens { draw_citizens, draw_routes }
import ./ink { Pen, draw_in_plane, hue_of, prepare, tint }
import ./ropes { Hand, draw_hand, draw_rope }
import ./slices { draw_forecast, draw_outline, shade_stones }
import ./streets { draw_buildings, draw_paving }

const town_center = point3(F64(columns - 1) / 2.0, F64(rows - 1) / 2.0, 0.0)

// The day as the warden sees it. `time` is in ticks.
pub fn draw_flatland(pen: Pen, day: Day, diary: Diary, time: F64, hand: Hand) {
  scale = prepare(pen) / F64(columns)
  camera = Camera(town_center, point(F64(columns), F64(rows)) * scale / 2.0, scale)
  draw_in_plane(pen, camera)
  draw_paving(pen, 1.0)
  draw_routes(pen, day.crowd)
  draw_buildings(pen)
  for visit in day.visits {
    if not visit.visitor.is_present(day.tick) { continue }
    hue = hue_of(visit.visitor.square)
    if visit.forecast(day.tick) is some(spread) { draw_forecast(pen, spread, hue) }
    shade_stones(pen, visit.visitor.covered_at(day.tick), tint(hue, 62.0, 0.3))
    draw_outline(pen, visit.visitor.outline_at(time), hue)
  }

  for rope in day.ropes.laid { draw_rope(pen, rope) }
  draw_hand(pen, hand, day.ropes.spare > 0)
  draw_citizens(pen, camera, diary.at(time).figures, time)
}
