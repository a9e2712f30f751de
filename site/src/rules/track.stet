// The straight line that a visitor's center follows across town, as it sinks.
import ./crowd { ticks_per_second }
import ./geometry { Point }

// Every visitor takes this long, so the time that's left gives nothing away.
pub const passage_ticks = 25 * ticks_per_second

// The center is at `from` when the visitor lands, and at `to` when it has gone through.
pub data Track { from: Point, to: Point }

// How far the center has moved, `age` ticks after landing.
pub fn Track.drift(self, age: F64) -> Point {
  Point { x: passed(@to.x - @from.x, age), y: passed(@to.y - @from.y, age) }
}

// How much of a whole passage's distance is behind, whether that's across or down.
pub fn passed(distance: F64, age: F64) -> F64 { distance * age / F64(passage_ticks) }
