import ./geometry { point }
import ./paving { Ground, Step }

pub fn rope(x: Int, y: Int, to_x: Int, to_y: Int) -> Rope {
  Rope { from: Stone { x, y }, to: Stone { x: to_x, y: to_y } }
}

test "a rope that's pulled too far stops at its full length" {
  expect stretch(Stone { x: 2, y: 5 }, Stone { x: 40, y: 5 }) == rope(2, 5, 14, 5)
  expect stretch(Stone { x: 0, y: 0 }, Stone { x: 20, y: 20 }) == rope(0, 0, 8, 8)
  expect stretch(Stone { x: 9, y: 9 }, Stone { x: 3, y: 1 }) == rope(9, 9, 3, 1)
  expect stretch(Stone { x: 9, y: 9 }, Stone { x: 9, y: 9 }) is none
}

test "the ninth rope has to wait until one is reclaimed" {
  var ropes = Ropes()
  for y in 0..8 { expect ropes.lay(rope(0, y, 5, y)) == :laid }
  expect ropes.lay(rope(0, 8, 5, 8)) == :none_spare

  ropes.reclaim(rope(0, 3, 5, 3))
  expect ropes.spare == 1
  expect ropes.lay(rope(0, 8, 5, 8)) == :laid
}

test "no rope is wasted on top of another" {
  var ropes = Ropes()
  expect ropes.lay(rope(1, 1, 4, 2)) == :laid
  expect ropes.lay(rope(4, 2, 1, 1)) == :already_there
}

test "the nearest rope and post are found only within reach" {
  var ropes = Ropes()
  _ = ropes.lay(rope(0, 0, 8, 0))
  _ = ropes.lay(rope(0, 1, 8, 1))
  expect ropes.nearest(point(4.0, 0.7), 1.0) == rope(0, 1, 8, 1)
  expect ropes.nearest(point(4.0, 2.1), 1.0) is none
  expect ropes.nearest_post(point(8.5, 0.2), 1.0) == Stone { x: 8, y: 0 }
  expect ropes.nearest_post(point(4.0, 0.0), 1.0) is none
}

test "the keys' cursor can pick out a rope that joins the posts of two others" {
  var ropes = Ropes()
  for laid in [rope(0, 0, 5, 0), rope(6, 0, 11, 0), rope(5, 0, 6, 0)] { _ = ropes.lay(laid) }
  expect ropes.nearest(point(5.0, 0.0), 0.9) == rope(5, 0, 6, 0)
}

// Whether two line segments have a point in common, given that they don't lie along one line.
fn do_meet(a: Point, b: Point, c: Point, d: Point) -> Bool {
  (b - a).cross(c - a) * (b - a).cross(d - a) <= 0.0
    and (d - c).cross(a - c) * (d - c).cross(b - c) <= 0.0
    and (b - a).cross(d - c) != 0.0
}

test "no step from an open stone crosses a rope, of any length or direction" {
  from = Stone { x: 20, y: 15 }
  for reach in 0..25 * 25 {
    laid = stretch(from, Stone { x: 8 + reach % 25, y: 3 + reach / 25 }) else continue
    var ground = Ground()
    ground.close(laid.stones())
    for place in 0..27 * 27 {
      stone = Stone { x: 7 + place % 27, y: 2 + place / 27 }
      for step in Step.all.filter(step => ground.is_open(stone) and ground.allows(stone, step)) {
        next = stone.after(step) else panic("an allowed step stays in town")
        expect not do_meet(
          center_of(stone),
          center_of(next),
          center_of(laid.from),
          center_of(laid.to),
        )
      }
    }
  }
}

test "pointing at a rope gets it back, once any others on that spot are out of the way" (
  ends: List<(Stone, Stone)>,
) {
  var ropes = Ropes()
  for laid in ends.filter_map(((from, to)) => stretch(from, to)) { _ = ropes.lay(laid) }
  for wanted in copy ropes.laid {
    middle = center_of(wanted.from).mix(center_of(wanted.to), 0.5)
    while ropes.laid.has(wanted) {
      found = ropes.nearest(middle, 0.9) else panic("the rope is right there")
      expect found.distance_to(middle) < 1e-9
      ropes.reclaim(found)
    }
  }

  expect ropes.spare == 8
}

type Mark = Int where 0 <= it <= 5

// The ropes all lie along one line, between marks that are evenly spaced on it.
test "a rope can be picked out whenever it was laid, unless others as short hide all of it" (
  spans: List<(Mark, Mark)>,
) {
  (dx, dy) = each((1, 0), (0, 1), (1, -1), (2, 1))
  marks = List.filled_by(6, i => Stone { x: 7 + i * dx, y: 13 + i * dy })
  var ropes = Ropes(), laid = List<(Int, Int)>()
  for (one, other) in spans {
    if ropes.lay(stretch(marks[one], marks[other]) else continue) == :laid {
      laid.push((min(one, other), max(one, other)))
    }
  }

  // The keys' cursor is on a stone's very middle, and a pointer may be a little to one side.
  aside = point(F64(-dy), F64(dx)) * each(0.0, 0.13)
  picked = marks.map(mark => ropes.nearest(center_of(mark) + aside, 0.9))
  for i, (first, last) in laid {
    rivals = laid.filter(((from, to)) => (from, to) != (first, last) and to - from <= last - first)
    for mark in first..=last {
      if rivals.any(((from, to)) => from <= mark <= to) { continue }
      expect picked.has(ropes.laid[i])
    }
  }
}

test "a rope that passes midway between two stones closes the southern or the eastern one" {
  expect rope(0, 0, 2, 1).stones().has(Stone { x: 1, y: 1 })
  expect rope(2, 1, 0, 0).stones().has(Stone { x: 1, y: 1 })
  expect rope(1, 0, 0, 2).stones().has(Stone { x: 1, y: 1 })
}
