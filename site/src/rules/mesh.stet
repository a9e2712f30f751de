// The surface of a solid. A solid may have several parts that overlap, such as a pot and its spout,
// and each part's surface is closed.
import ./geometry { Point3, direction, point, point3, polygon }

// A patch of surface, made of the triangles abc and acd. Its corners are numbered so that
// (b - a) × (c - a) points out of the solid.
pub data Panel { a: Size, b: Size, c: Size, d: Size }

pub data Mesh { corners: List<Point3> = [], panels: List<Panel> = [] }

// A place along a tube, and how thick the tube is there.
pub data Joint { at: Point3, radius: F64 }

// Spins a profile of (radius, height) pairs round the z axis. The profile begins on the axis, goes
// up the outside and ends on the axis.
pub fn lathe(profile: [(F64, F64)], sides: Size = 36) -> Mesh {
  hoops = profile.map(((radius, z)) => {
    polygon(point(0.0, 0.0), radius, sides).map(p => point3(p.x, p.y, z))
  })

  skin(hoops, is_loop: false)
}

// A tube with flat ends. It must never run along `across`, which keeps its hoops from twisting.
pub fn tube(joints: [Joint], across: Point3, sides: Size = 14) -> Mesh {
  last = joints.size - 1
  var hoops: List<List<Point3>> = [List.filled(sides, joints[0].at)]
  for i, joint in joints {
    heading = joints[min(i + 1, last)].at - joints[max(i - 1, 0)].at
    hoops.push(hoop(joint, heading, across, sides))
  }

  hoops.push(List.filled(sides, joints[last].at))
  skin(hoops, is_loop: false)
}

// A ring that stands on its edge, in the plane y = 0.
pub fn torus(radius: F64, thickness: F64) -> Mesh {
  hoops = polygon(point(0.0, 0.0), radius, 32).map(p => {
    joint = Joint { at: point3(p.x, 0.0, p.y), radius: thickness }
    hoop(joint, point3(-p.y, 0.0, p.x), point3(0.0, 1.0, 0.0), 16)
  })

  skin(hoops, is_loop: true)
}

fn hoop(joint: Joint, heading: Point3, across: Point3, sides: Size) -> List<Point3> {
  first = across.cross(heading).normalize() else panic("a tube runs along its `across`")
  second = heading.normalize_or_zero().cross(first)
  polygon(point(0.0, 0.0), joint.radius, sides).map(p => joint.at + first * p.x + second * p.y)
}

// Joins each hoop to the next. To close the surface, either the last is joined to the first, or
// both of those have shrunk to a point.
fn skin(hoops: [List<Point3>], is_loop: Bool) -> Mesh {
  sides = hoops[0].size
  var mesh = Mesh { corners: hoops.flat_map(hoop => hoop) }
  for i in 0..if is_loop { hoops.size } else { hoops.size - 1 } {
    (near, far) = (i * sides, (i + 1) % hoops.size * sides)
    for side in 0..sides {
      next = (side + 1) % sides
      mesh.panels.push(Panel { a: near + side, b: near + next, c: far + next, d: far + side })
    }
  }

  mesh
}

pub fn join(parts: [Mesh]) -> Mesh {
  var whole = Mesh {}
  for part in parts {
    first = whole.corners.size
    whole.corners.extend(part.corners)
    for p in part.panels {
      whole.panels.push(Panel { a: first + p.a, b: first + p.b, c: first + p.c, d: first + p.d })
    }
  }

  whole
}

pub fn Mesh.moved(self, by: Point3) -> Mesh { @reshaped(p => p + by) }

// Turns the solid about the z axis.
pub fn Mesh.turned(self, degrees: F64) -> Mesh {
  turn = direction(degrees.to_radians())
  @reshaped(p => Point3.of(p.xy().rotate(turn), p.z))
}

// Tips the solid over, about the x axis.
pub fn Mesh.tipped(self, degrees: F64) -> Mesh {
  turn = direction(degrees.to_radians())
  @reshaped(p => {
    side_view = point(p.y, p.z).rotate(turn)
    point3(p.x, side_view.x, side_view.y)
  })
}

pub fn Mesh.flattened(self, share: F64) -> Mesh { @reshaped(p => point3(p.x, p.y * share, p.z)) }

fn Mesh.reshaped(self, move: fn(Point3) -> Point3) -> Mesh {
  Mesh { corners: @corners.map(move), panels: @panels }
}

// The least and the greatest corner of the box around the solid.
pub fn Mesh.bounds(self) -> (Point3, Point3) {
  var low = @corners[0], high = @corners[0]
  for corner in @corners {
    low = low.min(corner)
    high = high.max(corner)
  }

  (low, high)
}

// Moves the solid so that it's centered over the origin, and just touches the plane.
pub fn Mesh.grounded(self) -> Mesh {
  (low, high) = @bounds()
  @moved(-Point3.of(low.xy().mix(high.xy(), 0.5), low.z))
}
