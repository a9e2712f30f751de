// Points in Flatland, and in the space around it. Flatland is the plane z = 0, and z runs upward.
import math { tau }
import vectors
import ./paving { Stone }

pub type Point = vectors.Vec2<F64>
pub type Point3 = vectors.Vec3<F64>

pub fn point(x: F64, y: F64) -> Point { vectors.vec2(x, y) }

pub fn point3(x: F64, y: F64, z: F64) -> Point3 { vectors.vec3(x, y, z) }

// A stone reaches half a unit each way from its center.
pub fn center_of(stone: Stone) -> Point { point(F64(stone.x), F64(stone.y)) }

pub fn direction(angle: F64) -> Point { point(angle.cos(), angle.sin()) }

// The corners of a regular polygon, the first of which lies at `angle` from the center.
pub fn polygon(center: Point, radius: F64, sides: Size, angle: F64 = 0.0) -> List<Point> {
  List.filled_by(sides, i => center + direction(angle + tau * F64(i) / F64(sides)) * radius)
}

pub fn distance_to_segment(p: Point, from: Point, to: Point) -> F64 {
  along = to - from
  if along.length_squared() == 0.0 { return (p - from).length() }
  share = ((p - from).dot(along) / along.length_squared()).clamp(0.0, 1.0)
  (p - from.mix(to, share)).length()
}

// Where an edge meets the plane at height `level`. The two faces that share an edge get exactly the
// same point, since each names its ends in the same order.
pub fn crossing(below: Point3, above: Point3, level: F64) -> Point {
  below.xy().mix(above.xy(), (level - below.z) / (above.z - below.z))
}

expect distance_to_segment(point(2.0, 3.0), point(0.0, 0.0), point(4.0, 0.0)) == 3.0
expect distance_to_segment(point(7.0, 4.0), point(0.0, 0.0), point(4.0, 0.0)) == 5.0
expect crossing(point3(0.0, 0.0, -1.0), point3(4.0, 8.0, 3.0), 0.0) == point(1.0, 2.0)
