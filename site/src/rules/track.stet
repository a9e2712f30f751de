// The straight line that a visitor's center follows across town, as it sinks.
import math { tau }
import random
import ./clock { ticks_per_second }
import ./geometry { Point, direction, distance_to_segment, point }
import ./solids { widest_radius }

// Every visitor takes this long, so the time that's left gives nothing away.
pub const passage_ticks = 25 * ticks_per_second

// The center is at `from` when the visitor lands, and at `to` when it has gone through.
pub data Track { from: Point, to: Point }

// How far the center has moved, `age` ticks after landing.
pub fn Track.drift(self, age: F64) -> Point {
  Point { x: passed(@to.x - @from.x, age), y: passed(@to.y - @from.y, age) }
}

// How much of a whole passage's distance is behind, whether that's across or down.
pub fn passed(distance: F64, age: F64) -> F64 { distance * age / F64(passage_ticks) }

const shortest_track = 6.0
const longest_track = 10.0

// Tracks stay between these corners.
const north_west = point(6.0, 6.0)
const south_east = point(41.0, 25.0)

// With their centers this far apart, no two solids can touch even opposite corners of one stone.
// It's the same whichever they are, so that a track says nothing of its solid.
const clearance = 2.0 * widest_radius + 1.5

// Two visitors may leave no room for a third, so after this many tries the day is drawn afresh.
const tries_per_track = 200

// A track for each visitor that lands at one of these ticks, which are in order.
pub fn draw_tracks(arrivals: [Int], edit rng: random.Rng) -> List<Track> {
  var tracks = List<Track>()
  while tracks.size < arrivals.size {
    if draw_next(tracks, arrivals, edit rng) is some(track) {
      tracks.push(track)
    } else {
      tracks.clear()
    }
  }

  tracks
}

fn draw_next(earlier: [Track], arrivals: [Int], edit rng: random.Rng) -> Track? {
  for _ in 0..tries_per_track {
    track = draw_track(edit rng)
    is_clear = List.filled_by(earlier.size, i => i).all(i => {
      track.stays_clear_of(earlier[i], arrivals[earlier.size] - arrivals[i])
    })

    if is_clear { return track }
  }

  none
}

fn draw_track(edit rng: random.Rng) -> Track {
  length = shortest_track + (longest_track - shortest_track) * rng.float()
  travel = direction(tau * rng.float()) * length
  room = south_east - north_west - travel.abs()
  from = north_west - travel.min(Point.zero()) + room.times(point(rng.float(), rng.float()))
  Track { from, to: from + travel }
}

// `other` is the track of a visitor that landed `lead` ticks earlier.
fn Track.stays_clear_of(self, other: Track, lead: Int) -> Bool {
  if lead >= passage_ticks { return true }

  // Seen from one, the other moves in a straight line for as long as both are in town.
  first_gap = other.from + other.drift(F64(lead)) - @from
  last_gap = other.to - (@from + @drift(F64(passage_ticks - lead)))
  distance_to_segment(Point.zero(), first_gap, last_gap) >= clearance
}
