import math { pi }
import ./geometry { point3 }
import ./mesh { join, lathe, torus }

// A hole's area counts as negative.
pub fn area(outline: Outline) -> F64 {
  outline.loops.sum(points => {
    List.filled_by(points.size, i => points[i].cross(points[(i + 1) % points.size])).sum() / 2.0
  })
}

fn barrel(radius: F64) -> Mesh {
  lathe([(0.0, 0.0), (radius, 0.0), (radius, 4.0), (0.0, 4.0)])
}

test "a cone's slice is a circle whose radius grows with its height" {
  cone = lathe([(0.0, 0.0), (5.0, 10.0), (0.0, 10.0)])
  for level in [1.0, 4.0, 9.5] {
    [circle] = slice(cone, level).loops else panic("a cone has one loop")
    expect circle.all(p => p.length().is_near(level / 2.0, 0.02))
  }
}

test "there's no slice below a solid or above it" {
  expect slice(barrel(2.0), -0.1).loops.is_empty()
  expect slice(barrel(2.0), 4.1).loops.is_empty()
}

test "a ring on its edge is one oval, then two circles, and then one oval again" {
  ring = torus(4.0, 1.0)
  expect [-4.5, 0.0, 4.5].map(level => slice(ring, level).loops.size) == [1, 2, 1]
  expect area(slice(ring, 0.0)).is_near(2.0 * pi, 0.2)
}

test "a ring that lies flat has a hole, whose stones aren't covered" {
  outline = slice(torus(4.0, 1.0).tipped(90.0).moved(point3(20.0, 10.0, 0.0)), 0.01)
  expect area(outline).is_near(pi * (25.0 - 9.0), 0.6)

  stones = outline.covered_stones()
  row = List.filled_by(13, i => if stones.has(Stone { x: 14 + i, y: 10 }) { "#" } else { "." })
  expect row.join("") == ".###.....###."
}

test "where two parts overlap, the stones are covered" {
  pair =
    join([barrel(4.0).moved(point3(10.0, 10.0, 0.0)), barrel(4.0).moved(point3(12.0, 10.0, 0.0))])
  expect slice(pair, 1.0).covered_stones().has(Stone { x: 11, y: 10 })
}

test "a speck covers the stone that it's on, or all four that it straddles" {
  speck = barrel(0.05)
  expect slice(speck.moved(point3(3.3, 7.3, 0.0)), 1.0).covered_stones() == [Stone { x: 3, y: 7 }]
  expect slice(speck.moved(point3(3.5, 7.5, 0.0)), 1.0).covered_stones().size == 4
}

type Tenths = Int where -50 <= it <= 530

test "a disc covers just the stones that come within its radius" (x: Tenths, y: Tenths, size: u8) {
  (center, radius) = (point(F64(x) / 10.0, F64(y) / 10.0), 0.1 + F64(size) / 40.0)
  stones = slice(barrel(radius).moved(point3(center.x, center.y, 0.0)), 1.0).covered_stones()
  for index in 0..columns * rows {
    stone = Stone { x: index % columns, y: index / columns }
    gap = ((center_of(stone) - center).abs() - point(0.5, 0.5)).max(point(0.0, 0.0)).length()

    // The disc has 36 sides, so its edge is a little inside the circle.
    if gap < radius * 0.995 { expect stones.has(stone) }
    if gap > radius * 1.001 { expect not stones.has(stone) }
  }
}
