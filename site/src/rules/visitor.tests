import ./geometry { point, point3 }
import ./mesh { lathe }
import ./outline { misjudged_stones, windings }
import ./solids { parts_holding }

pub fn track(x: F64, y: F64, to_x: F64, to_y: F64) -> Track {
  Track { from: point(x, y), to: point(to_x, to_y) }
}

fn cone() -> Visitor { Visitor.in_square(:cone, :market, 15.0, 0.0, 100) }

// A stalk that's the same whatever its cap, which comes halfway through.
pub fn stalk_with_cap(solid: Solid, radius: F64, arrival: Int) -> Visitor {
  shape = lathe([(0.0, 0.0), (2.0, 2.0), (2.0, 5.0), (radius, 5.01), (radius, 10.0), (0.0, 10.0)])
  Visitor.shaped(solid, shape, track(23.5, 15.0, 23.5, 15.0), arrival)
}

test "a visitor sinks by the same amount in every tick, until all of it is through" {
  visitor = cone()
  for age in 0..=300 {
    expect visitor.depth_at(F64(100 + age)).is_near(10.4 * F64(age) / 300.0, 1e-9)
  }
}

test "there's no outline before a visitor arrives, or after it has left" {
  visitor = cone()
  expect visitor.outline_at(99.0).loops.is_empty() and visitor.covered_at(99).is_empty()
  expect visitor.outline_at(400.1).loops.is_empty() and visitor.covered_at(400).is_empty()
  expect not visitor.covered_at(101).is_empty() and not visitor.covered_at(399).is_empty()
}

test "the stones that are closed are those under the outline that's shown" {
  path = each(track(36.5, 13.3, 36.5, 13.3), track(41.0, 6.0, 34.2, 11.9))
  visitor = Visitor(each(Solid.all), path, 77.0, 60)
  for tick in 60..360 by 13 {
    expect visitor.covered_at(tick) == visitor.outline_at(F64(tick)).covered_stones()
  }
}

test "a cone spreads as far as its base, however little of it has arrived" {
  spread = cone().spread_from(101)
  expect spread.has(Stone { x: 23, y: 10 }) and not spread.has(Stone { x: 23, y: 9 })
  expect spread.has(Stone { x: 29, y: 15 }) and not spread.has(Stone { x: 30, y: 15 })
}

test "a sphere's spread shrinks once it's past its widest" {
  sphere = Visitor.in_square(:sphere, :market, 15.0, 0.0, 0)
  expect sphere.spread_from(1).size == sphere.spread_from(150).size
  expect sphere.spread_from(280).size == sphere.covered_at(280).size
  expect sphere.spread_from(300).size == 0
}

test "each solid closes just the stones that its outline touches" {
  set_time_limit(3m)
  (path, degrees) = each(
    (track(10.5, 11.5, 10.5, 11.5), 0.0),
    (track(36.5, 18.73, 36.5, 18.73), 131.0),
    (track(6.0, 25.0, 11.1, 17.3), 250.0),
  )

  visitor = Visitor(each(Solid.all), path, degrees, 60)
  for tick in [61, 75, 110, 150, 180, 210, 250, 290, 330, 359] {
    stones = Set.of(visitor.covered_at(tick))
    expect not stones.is_empty()
    expect misjudged_stones(visitor.outline_at(F64(tick)), stone => stones.has(stone)) == []
  }
}

test "each solid's outline is where the solid itself would be, moving steadily for 25 seconds" {
  set_time_limit(3m)
  solid = each(Solid.all)
  (east, south) = each((0.0, 0.0), (7.5, -5.0))
  path = track(10.5, 13.25, 10.5 + east, 13.25 + south)
  (model, visitor) = (solid.mesh(), Visitor(solid, path, 90.0, 48))
  height = model.corners.map(corner => corner.z).sorted()[model.corners.size - 1]
  expect visitor.height.is_near(height, 1e-9) and 0.0 < height <= 100.0

  var inside = 0
  for seconds in [-0.1, 0.4, 3.03, 7.7, 12.46, 16.1, 20.9, 24.6, 25.1] {
    outline = visitor.outline_at(48.0 + 12.0 * seconds)
    for i in 0..121 {
      (x, y) = (F64(i % 11) * 0.97 - 4.9, F64(i / 11) * 0.97 - 4.8)
      parts = parts_holding(model, point3(x, y, height * seconds / 25.0))

      // A quarter turn takes the model's east to the town's south.
      place = point(10.5 - y + east * seconds / 25.0, 13.25 + x + south * seconds / 25.0)
      expect windings(outline, place).is_near(parts, 1e-6)
      if parts > 0.5 { inside += 1 }
    }
  }

  expect inside > 10
}

pub fn roaming_sphere() -> Visitor { Visitor(:sphere, track(12.0, 10.0, 20.0, 16.0), 0.0, 0) }

fn is_circle(outline: Outline, center: Point, radius: F64) -> Bool {
  [points] = outline.loops else return false
  points.all(p => (p - center).length().is_near(radius, 0.1))
}

test "a sphere's circles move along its path, and share one center in its sketch" {
  sphere = roaming_sphere()
  (time, center, radius) = each((60.0, point(13.6, 11.2), 3.68), (150.0, point(16.0, 13.0), 4.6))
  expect is_circle(sphere.outline_at(time), center, radius)
  expect is_circle(sphere.sketch_at(time), point(0.0, 0.0), radius)
}

test "the solid that's drawn at dusk is the one whose slice was the outline" {
  visitor = Visitor(each(Solid.all), track(30.0, 20.0, 24.0, 14.0), 40.0, 10)
  for time in [23.5, 160.25, 290.0] {
    drawn = slice(visitor.mesh.moved(visitor.shift_at(time)), 0.0).loops.flat_map(points => points)
    shown = visitor.outline_at(time).loops.flat_map(points => points)
    expect drawn.size == shown.size and not shown.is_empty()
    for i, p in shown { expect (drawn[i] - p).length() < 1e-9 }
  }
}
