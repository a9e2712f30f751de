import math { pi }
import ./geometry { point }
import ./outline { Outline, area, slice, windings }

fn height(solid: Solid) -> F64 { solid.mesh().bounds().1.z }

fn slice_at(solid: Solid, share: F64) -> Outline { slice(solid.mesh(), height(solid) * share) }

// How many of the solid's parts hold the point, by the solid angle that its surface fills as seen
// from there (Van Oosterom and Strackee's formula). This shares nothing with the slicing.
pub fn parts_holding(mesh: Mesh, p: Point3) -> F64 {
  triangles =
    mesh.panels.flat_map(panel => [(panel.a, panel.b, panel.c), (panel.a, panel.c, panel.d)])
  half_angles = triangles.sum(((i, j, k)) => {
    (a, b, c) = (mesh.corners[i] - p, mesh.corners[j] - p, mesh.corners[k] - p)
    a.dot(b.cross(c)).atan2(
      a.length() * b.length() * c.length()
        + a.dot(b) * c.length()
        + b.dot(c) * a.length()
        + c.dot(a) * b.length()
    )
  })

  half_angles / (2.0 * pi)
}

test "a point is inside the outline just when it's inside the solid" {
  solid = each(Solid.all)
  mesh = solid.mesh()
  var inside = 0
  for share in [0.013, 0.11, 0.27, 0.43, 0.58, 0.71, 0.87, 0.98] {
    level = height(solid) * share
    outline = slice(mesh, level)
    for i in 0..225 {
      p = point(F64(i % 15) * 0.83 - 5.9, F64(i / 15) * 0.83 - 5.85)
      expect windings(outline, p).is_near(parts_holding(mesh, Point3.of(p, level)), 1e-6)
      expect windings(outline, p) > -0.5
      if windings(outline, p) > 0.5 { inside += 1 }
    }
  }

  expect inside > 20
}

test "a sphere's slices have the areas that Pythagoras gives" {
  for level in [1.0, 3.0, 4.6, 8.0] {
    expected = pi * (4.6 * 4.6 - (4.6 - level) * (4.6 - level))
    expect area(slice(Solid.sphere.mesh(), level)).is_near(expected, expected * 0.025)
  }
}

test "a cube that comes corner first is a triangle, and halfway through it's a regular hexagon" {
  expect area(slice(Solid.cube.mesh(), 1.0)).is_near(1.5 * 3.0.sqrt(), 1e-9)
  expect area(slice_at(:cube, 0.5)).is_near(0.75 * 3.0.sqrt() * 36.0, 1e-9)
}

test "the clues count the pieces correctly" {
  expect slice_at(:fork, 0.15).loops.size == 4 and slice_at(:fork, 0.8).loops.size == 1
  expect slice_at(:stool, 0.4).loops.size == 3
  expect slice_at(:ring, 0.5).loops.size == 2
  expect slice_at(:teapot, 0.55).loops.size == 3
  expect [0.02, 0.3, 0.43].map(share => slice_at(:hand, share).loops.size) == [1, 4, 6]
  expect [0.2, 0.5, 0.8].all(share => slice_at(:spring, share).loops.size == 1)
}

test "every solid starts at the plane, and is less than 13 stones across" {
  mesh = each(Solid.all).mesh()
  expect mesh.bounds().0.z == 0.0
  expect mesh.corners.all(corner => corner.xy().length() <= widest_radius < 6.03)
}
