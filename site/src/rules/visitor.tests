import ./mesh { lathe }

fn cone() -> Visitor { Visitor(:cone, :market, 15.0, 0.0, 100) }

// A stalk that's the same whatever its cap, which comes halfway through.
pub fn stalk_with_cap(solid: Solid, radius: F64, arrival: Int) -> Visitor {
  shape = lathe([(0.0, 0.0), (2.0, 2.0), (2.0, 5.0), (radius, 5.01), (radius, 10.0), (0.0, 10.0)])
  Visitor.shaped(solid, shape, :market, 15.0, arrival)
}

test "a visitor sinks by the same amount in every tick, until all of it is through" {
  visitor = cone()
  for age in 0..=300 {
    expect visitor.depth_at(F64(100 + age)).is_near(10.4 * F64(age) / 300.0, 1e-9)
  }
}

test "there's no outline before a visitor arrives, or after it has left" {
  visitor = cone()
  expect visitor.outline_at(99.0).loops.is_empty() and visitor.covered_at(99).is_empty()
  expect visitor.outline_at(400.1).loops.is_empty() and visitor.covered_at(400).is_empty()
  expect not visitor.covered_at(101).is_empty() and not visitor.covered_at(399).is_empty()
}

test "the stones that are closed are those under the outline that's shown" {
  visitor = Visitor(each(Solid.all), :east, 13.3, 77.0, 60)
  for tick in 60..360 by 13 {
    expect visitor.covered_at(tick) == visitor.outline_at(F64(tick)).covered_stones()
  }
}

test "a cone spreads as far as its base, however little of it has arrived" {
  spread = cone().spread_from(101)
  expect spread.has(Stone { x: 23, y: 10 }) and not spread.has(Stone { x: 23, y: 9 })
  expect spread.has(Stone { x: 29, y: 15 }) and not spread.has(Stone { x: 30, y: 15 })
}

test "a sphere's spread shrinks once it's past its widest" {
  sphere = Visitor(:sphere, :market, 15.0, 0.0, 0)
  expect sphere.spread_from(1).size == sphere.spread_from(150).size
  expect sphere.spread_from(280).size == sphere.covered_at(280).size
  expect sphere.spread_from(300).size == 0
}
