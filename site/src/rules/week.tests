import ./geometry { point }
import ./track { Track }

test "a card has one visitor at a time, and all have gone by dusk" {
  weekday = each(Weekday.all)
  for i, second in weekday.arrivals() {
    expect second * ticks_per_second + passage_ticks < weekday.ticks()
    if i >= 3 { expect second - weekday.arrivals()[i - 3] >= 30 }
  }
}

test "Monday's visitors come straight down in the three squares" {
  tracks = Weekday.monday.draw_visits(each(1, 2, 3)).map(visit => visit.visitor.track)
  expect tracks.map(track => track.from.x) == [23.5, 10.5, 36.5]
  expect tracks.all(track => track.to == track.from)
}

test "from Tuesday on visitors roam, and no two ever cover the same stone at once" {
  set_time_limit(3m)
  weekday = each(Weekday.all[1..])
  visits = weekday.draw_visits(each(1..=4))
  expect visits.map(visit => visit.visitor.arrival) == weekday.arrivals().map(second => 12 * second)
  expect visits.all(visit => (visit.visitor.track.to - visit.visitor.track.from).length() >= 6.0)
  for tick in 0..weekday.ticks() {
    stones = visits.flat_map(visit => visit.visitor.covered_at(tick))
    expect Set.of(stones).size == stones.size
  }
}

fn Weekday.tracks(self, seed: Int) -> List<Track> {
  var rng = random.new(seed)
  draw_tracks(@arrivals().map(second => 12 * second), edit rng)
}

test "paths are 6 to 10 stones long and in bounds, with room for any two solids" (seed: u32) {
  weekday = each(Weekday.all[1..])
  (tracks, seconds) = (weekday.tracks(seed), weekday.arrivals())
  expect tracks.size == seconds.size
  for i, track in tracks {
    expect 6.0 <= (track.to - track.from).length() <= 10.0
    expect [track.from, track.to].all(end => 6.0 <= end.x <= 41.0 and 6.0 <= end.y <= 25.0)
    for j, other in tracks[..i] {
      for tick in 12 * seconds[i]..12 * (seconds[j] + 25) {
        here = track.from.mix(track.to, F64(tick - 12 * seconds[i]) / 300.0)
        there = other.from.mix(other.to, F64(tick - 12 * seconds[j]) / 300.0)

        // The teapot reaches 6.03 stones from its center, and a stone's diagonal is 1.42.
        expect (here - there).length() > 6.03 + 6.03 + 1.42
      }
    }
  }
}

test "even on the busiest day, paths point every way and lie in every part of town" {
  tracks = List.filled_by(200, seed => Weekday.saturday.tracks(seed)).flat_map(day => day)
  var headings = List.filled(8, 0), places = List.filled(15, 0)
  for track in tracks {
    (travel, middle) = (track.to - track.from, track.from.mix(track.to, 0.5) - point(6.0, 6.0))
    headings[(travel.y.atan2(travel.x).to_degrees() / 45.0 + 4.0).to_int_clamped()] += 1
    places[(middle.x / 7.0).to_int_clamped() * 3 + (middle.y * 3.0 / 19.0).to_int_clamped()] += 1
  }

  expect headings.all(count => count > tracks.size / 12)
  expect places.all(count => count > tracks.size / 50)
}

test "each visitor is a different solid, and has four names from that day's guide" {
  weekday = each(Weekday.all)
  visits = weekday.draw_visits(each(1, 2, 3))
  expect Set.of(visits.map(visit => visit.visitor.solid)).size == weekday.visitor_count()
  for visit in visits {
    expect visit.riddle.choices.size == 4 and visit.riddle.choices.has(visit.visitor.solid)
    expect visit.riddle.choices.all(solid => weekday.solids().has(solid))
  }
}

test "Wednesday always brings its teapot and its toadstool" (seed: u8) {
  var rng = random.new(seed)
  cast = Weekday.wednesday.draw_cast(edit rng)
  expect cast.has(:teapot) and cast.has(:toadstool)
}

expect Weekday.monday.newcomers() == [:finger, :sphere, :cone, :ring]
expect Weekday.saturday.newcomers().is_empty() and Weekday.saturday.next() is none

// Boils a day's solids, their paths, their turns and the names on offer down to one figure.
fn digest(visits: [Visit]) -> Int {
  var figure = 0
  for visit in visits {
    (visitor, corners) = (visit.visitor, visit.visitor.mesh.corners)
    places = [visitor.track.from, visitor.track.to, corners[corners.size / 2].xy()]
    numbers = places.flat_map(p => [p.x, p.y]).map(n => (1000.0 * n).to_int_clamped())
    for number in numbers + [Int(visitor.solid)] + visit.riddle.choices.map(solid => Int(solid)) {
      figure = (figure * 31 + number) % 1_000_000_007
    }
  }

  figure
}

// These figures were recorded from a run, so they show only that something has changed.
test "a seed gives the same visitors that it always has" {
  expect Weekday.all.map(weekday => digest(weekday.draw_visits(7)))
    == [3505299, 917330648, 992976310, 294871711, 171112402, 925844687]
}
