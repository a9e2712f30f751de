import ./geometry { point, point3 }
import ./mesh { lathe }
import ./outline { misjudged_stones, windings }
import ./solids { parts_holding }

fn cone() -> Visitor { Visitor(:cone, :market, 15.0, 0.0, 100) }

// A stalk that's the same whatever its cap, which comes halfway through.
pub fn stalk_with_cap(solid: Solid, radius: F64, arrival: Int) -> Visitor {
  shape = lathe([(0.0, 0.0), (2.0, 2.0), (2.0, 5.0), (radius, 5.01), (radius, 10.0), (0.0, 10.0)])
  Visitor.shaped(solid, shape, :market, 15.0, arrival)
}

test "a visitor sinks by the same amount in every tick, until all of it is through" {
  visitor = cone()
  for age in 0..=300 {
    expect visitor.depth_at(F64(100 + age)).is_near(10.4 * F64(age) / 300.0, 1e-9)
  }
}

test "there's no outline before a visitor arrives, or after it has left" {
  visitor = cone()
  expect visitor.outline_at(99.0).loops.is_empty() and visitor.covered_at(99).is_empty()
  expect visitor.outline_at(400.1).loops.is_empty() and visitor.covered_at(400).is_empty()
  expect not visitor.covered_at(101).is_empty() and not visitor.covered_at(399).is_empty()
}

test "the stones that are closed are those under the outline that's shown" {
  visitor = Visitor(each(Solid.all), :east, 13.3, 77.0, 60)
  for tick in 60..360 by 13 {
    expect visitor.covered_at(tick) == visitor.outline_at(F64(tick)).covered_stones()
  }
}

test "a cone spreads as far as its base, however little of it has arrived" {
  spread = cone().spread_from(101)
  expect spread.has(Stone { x: 23, y: 10 }) and not spread.has(Stone { x: 23, y: 9 })
  expect spread.has(Stone { x: 29, y: 15 }) and not spread.has(Stone { x: 30, y: 15 })
}

test "a sphere's spread shrinks once it's past its widest" {
  sphere = Visitor(:sphere, :market, 15.0, 0.0, 0)
  expect sphere.spread_from(1).size == sphere.spread_from(150).size
  expect sphere.spread_from(280).size == sphere.covered_at(280).size
  expect sphere.spread_from(300).size == 0
}

test "each solid closes just the stones that its outline touches" {
  set_time_limit(3m)
  (square, y, degrees) = each((Square.west, 11.5, 0.0), (Square.east, 18.73, 131.0))
  visitor = Visitor(each(Solid.all), square, y, degrees, 60)
  for tick in [61, 75, 110, 150, 180, 210, 250, 290, 330, 359] {
    stones = Set.of(visitor.covered_at(tick))
    expect not stones.is_empty()
    expect misjudged_stones(visitor.outline_at(F64(tick)), stone => stones.has(stone)) == []
  }
}

test "each solid's outline is where the solid itself would be, sinking steadily for 25 seconds" {
  set_time_limit(3m)
  solid = each(Solid.all)
  (model, visitor) = (solid.mesh(), Visitor(solid, :west, 13.25, 90.0, 48))
  height = model.corners.map(corner => corner.z).sorted()[model.corners.size - 1]
  expect visitor.height.is_near(height, 1e-9) and 0.0 < height <= 100.0

  var inside = 0
  for seconds in [-0.1, 0.4, 3.03, 7.7, 12.46, 16.1, 20.9, 24.6, 25.1] {
    outline = visitor.outline_at(48.0 + 12.0 * seconds)
    for i in 0..121 {
      (x, y) = (F64(i % 11) * 0.97 - 4.9, F64(i / 11) * 0.97 - 4.8)
      parts = parts_holding(model, point3(x, y, height * seconds / 25.0))

      // A quarter turn takes the model's east to the town's south.
      expect windings(outline, point(10.5 - y, 13.25 + x)).is_near(parts, 1e-6)
      if parts > 0.5 { inside += 1 }
    }
  }

  expect inside > 10
}
