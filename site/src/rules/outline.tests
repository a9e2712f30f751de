import math { pi, tau }
import ./geometry { point3 }
import ./mesh { join, lathe, torus }

// A hole's area counts as negative.
pub fn area(outline: Outline) -> F64 {
  outline.loops.sum(points => {
    List.filled_by(points.size, i => points[i].cross(points[(i + 1) % points.size])).sum() / 2.0
  })
}

// How many times the outline winds round the point.
pub fn windings(outline: Outline, p: Point) -> F64 {
  angle = outline.loops.sum(points => {
    List
      .filled_by(points.size, i => {
        (from, to) = (points[i] - p, points[(i + 1) % points.size] - p)
        from.cross(to).atan2(from.dot(to))
      })
      .sum()
  })

  angle / tau
}

// Whether any of the edge is in the square that reaches `half` each way from the origin. It trims
// the edge to the square, where the real code measures from the edge's line.
fn enters_square(from: Point, to: Point, half: F64) -> Bool {
  var first = 0.0, last = 1.0
  for (start, end) in [(from.x, to.x), (from.y, to.y)] {
    if min(start, end) > half or max(start, end) < -half { return false }
    if start == end { continue }
    (one, other) = ((-half - start) / (end - start), (half - start) / (end - start))
    first = max(first, min(one, other))
    last = min(last, max(one, other))
  }

  first <= last
}

fn touches(outline: Outline, center: Point, half: F64) -> Bool {
  for points in outline.loops {
    for i, from in points {
      if enters_square(from - center, points[(i + 1) % points.size] - center, half) { return true }
    }
  }

  windings(outline, center).abs() > 0.5
}

// Asks of every stone in town whether the shape touches it, and gives those where `is_covered`
// disagrees. One that's within a millionth of a stone of being touched may go either way.
pub fn misjudged_stones(outline: Outline, is_covered: fn(Stone) -> Bool) -> List<Stone> {
  town = List.filled_by(columns * rows, i => Stone { x: i % columns, y: i / columns })
  town.filter(stone => if is_covered(stone) {
    not touches(outline, center_of(stone), 0.500001)
  } else {
    touches(outline, center_of(stone), 0.499999)
  })
}

fn barrel(radius: F64) -> Mesh {
  lathe([(0.0, 0.0), (radius, 0.0), (radius, 4.0), (0.0, 4.0)])
}

test "a cone's slice is a circle whose radius grows with its height" {
  cone = lathe([(0.0, 0.0), (5.0, 10.0), (0.0, 10.0)])
  for level in [1.0, 4.0, 9.5] {
    [circle] = slice(cone, level).loops else panic("a cone has one loop")
    expect circle.all(p => p.length().is_near(level / 2.0, 0.02))
  }
}

test "there's no slice below a solid or above it" {
  expect slice(barrel(2.0), -0.1).loops.is_empty()
  expect slice(barrel(2.0), 4.1).loops.is_empty()
}

test "a ring on its edge is one oval, then two circles, and then one oval again" {
  ring = torus(4.0, 1.0)
  expect [-4.5, 0.0, 4.5].map(level => slice(ring, level).loops.size) == [1, 2, 1]
  expect area(slice(ring, 0.0)).is_near(2.0 * pi, 0.2)
}

test "a ring that lies flat has a hole, whose stones aren't covered" {
  outline = slice(torus(4.0, 1.0).tipped(90.0).moved(point3(20.0, 10.0, 0.0)), 0.01)
  expect area(outline).is_near(pi * (25.0 - 9.0), 0.6)

  stones = outline.covered_stones()
  row = List.filled_by(13, i => if stones.has(Stone { x: 14 + i, y: 10 }) { "#" } else { "." })
  expect row.join("") == ".###.....###."
}

test "where two parts overlap, the stones are covered" {
  pair =
    join([barrel(4.0).moved(point3(10.0, 10.0, 0.0)), barrel(4.0).moved(point3(12.0, 10.0, 0.0))])
  expect slice(pair, 1.0).covered_stones().has(Stone { x: 11, y: 10 })
}

test "a speck covers the stone that it's on, or all four that it straddles" {
  speck = barrel(0.05)
  expect slice(speck.moved(point3(3.3, 7.3, 0.0)), 1.0).covered_stones() == [Stone { x: 3, y: 7 }]
  expect slice(speck.moved(point3(3.5, 7.5, 0.0)), 1.0).covered_stones().size == 4
}

type Tenths = Int where -50 <= it <= 530

test "a disc covers just the stones that come within its radius" (x: Tenths, y: Tenths, size: u8) {
  (center, radius) = (point(F64(x) / 10.0, F64(y) / 10.0), 0.1 + F64(size) / 40.0)
  stones = slice(barrel(radius).moved(point3(center.x, center.y, 0.0)), 1.0).covered_stones()
  for index in 0..columns * rows {
    stone = Stone { x: index % columns, y: index / columns }
    gap = ((center_of(stone) - center).abs() - point(0.5, 0.5)).max(point(0.0, 0.0)).length()

    // The disc has 36 sides, so its edge is a little inside the circle.
    if gap < radius * 0.995 { expect stones.has(stone) }
    if gap > radius * 1.001 { expect not stones.has(stone) }
  }
}

// Corners often fall on a stone's middle or its edge, and may be out of town on any side.
type Quarters = Int where -16 <= it <= 210
type Corners = List<(Quarters, Quarters)> where it.size <= 6

test "any two loops cover just the stones that they touch" (one: Corners, other: Corners) {
  set_time_limit(2m)
  loops = [one, other].map(corners => corners.map(((x, y)) => point(F64(x), F64(y)) / 4.0))
  outline = Outline { loops }
  stones = Set.of(outline.covered_stones())
  expect misjudged_stones(outline, stone => stones.has(stone)) == []
}
