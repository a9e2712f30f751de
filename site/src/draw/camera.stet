// Looks at Flatland from straight above, or from a slant. It has no perspective, so the plane is
// always an affine picture of itself, and the same code can draw the town from any angle.
import ../rules/geometry { Point, Point3, direction, point, point3 }

// `focus` is shown at `center`, and one stone is `scale` pixels wide. `tilt` is the angle from
// straight above, and `turn` the angle round the vertical.
pub type Camera { focus: Point3, center: Point, pub readonly scale: F64, tilt: Point, turn: Point }

pub fn Camera.new(
  focus: Point3,
  center: Point,
  scale: F64,
  tilt: F64 = 0.0,
  turn: F64 = 0.0,
) -> Camera {
  Camera { focus, center, scale, tilt: direction(tilt), turn: direction(turn) }
}

// A direction as the viewer has it: x to the right, y down the screen, and z toward them.
pub fn Camera.view_of(self, v: Point3) -> Point3 {
  level = v.xy().rotate(@turn)
  point3(level.x, level.y * @tilt.x - v.z * @tilt.y, level.y * @tilt.y + v.z * @tilt.x)
}

pub fn Camera.project(self, p: Point3) -> Point { @center + @view_of(p - @focus).xy() * @scale }

test "from straight above, height makes no difference" {
  camera = Camera(point3(10.0, 10.0, 0.0), point(100.0, 100.0), 20.0)
  expect camera.project(point3(11.0, 12.0, 7.0)) == point(120.0, 140.0)
}

test "from a slant, what's higher is further up the screen, and the south is nearer" {
  camera = Camera(point3(0.0, 0.0, 0.0), point(0.0, 0.0), 10.0, tilt: 60.0.to_radians())
  expect camera.project(point3(0.0, 2.0, 0.0)).y.is_near(10.0, 1e-9)
  expect camera.project(point3(0.0, 0.0, 2.0)).y.is_near(-17.32, 0.01)
  expect camera.view_of(point3(0.0, 1.0, 0.0)).z > 0.0
}
