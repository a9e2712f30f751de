// The things that visit Flatland. Each is modeled the way up that it arrives, lowest part first.
import math { tau }
import ./geometry { Point3, point3 }
import ./mesh { Joint, Mesh, join, lathe, torus, tube }

// Solids of the same family have early slices that are easily confused.
pub type Family = round | odd

pub table Solid | title: Str  | family: Family | clue: Str {
  finger        | "Finger"    | :round         | "A small circle that soon stops growing, and creeps sideways."
  sphere        | "Sphere"    | :round         | "A circle that swells in a rush, slows, and shrinks away again."
  cone          | "Cone"      | :round         | "A circle that grows at one even pace, and vanishes at its widest."
  ring          | "Ring"      | :odd           | "A long oval that pinches in two. The halves part, and meet again."
  cube          | "Cube"      | :odd           | "A triangle whose corners wear away, until it's a hexagon."
  fork          | "Fork"      | :odd           | "Four dots in a row, which fuse into a bar and narrow to a handle."
  teapot        | "Teapot"    | :round         | "A broad circle that buds on two sides, for the spout and handle."
  toadstool     | "Toadstool" | :round         | "A modest circle that dwindles, and then bursts out into a cap."
  stool         | "Stool"     | :odd           | "Three far dots that close in, until the seat comes down on them."
  teacup        | "Teacup"    | :round         | "A circle that turns hollow, and sprouts a handle as it widens."
  hand          | "Hand"      | :odd           | "Ovals that arrive one by one in a row, with a thumb to follow."
  spring        | "Spring"    | :odd           | "One long crescent that stays the same, but goes round and round."
}

// The solid as it hangs over the town, centered above the origin and just touching the plane.
pub fn Solid.mesh(self) -> Mesh {
  posed = match self {
    :finger => finger().tipped(24.0)
    :sphere => ball(4.6)
    :cone => lathe([(0.0, 0.0), (1.3, 2.6), (2.6, 5.2), (3.9, 7.8), (5.2, 10.4), (0.0, 10.4)])
    :ring => torus(4.0, 1.15).tipped(32.0)
    :cube => cube(6.0).tipped(2.0.sqrt().atan().to_degrees())
    :fork => fork().tipped(20.0)
    :teapot => teapot().tipped(10.0)
    :toadstool => toadstool().tipped(6.0)
    :stool => stool().tipped(7.0)
    :teacup => teacup().tipped(12.0)
    :hand => hand().tipped(18.0)
    :spring => spring()
  }

  posed.grounded()
}

// No part of any solid is further than this from the upright line through its center.
pub const widest_radius = Solid.all
    .flat_map(solid => solid.mesh().corners)
    .map(corner => corner.xy().length())
    .max()
  else panic("a solid has corners")

const north = point3(0.0, -1.0, 0.0)

// Part of an ellipse, as (radius, height) pairs. Its angles run from -90 at the bottom to 90.
fn arc(
  radius: F64,
  half_height: F64,
  center: F64,
  from: F64,
  to: F64,
  pieces: Size,
) -> List<(F64, F64)> {
  List.filled_by(pieces + 1, i => {
    degrees = from + (to - from) * F64(i) / F64(pieces)
    across = if degrees.abs() == 90.0 { 0.0 } else { degrees.to_radians().cos() }
    (radius * across, center + half_height * degrees.to_radians().sin())
  })
}

// A tube in the plane y = 0, through (x, z, radius) triples.
fn pipe(path: [(F64, F64, F64)]) -> Mesh {
  tube(path.map(((x, z, radius)) => Joint { at: point3(x, 0.0, z), radius }), north)
}

fn ball(radius: F64) -> Mesh { lathe(arc(radius, radius, 0.0, -90.0, 90.0, 18)) }

fn cube(side: F64) -> Mesh {
  reach = side / 2.0.sqrt()
  lathe([(0.0, 0.0), (reach, 0.0), (reach, side), (0.0, side)], sides: 4)
}

fn finger() -> Mesh {
  joints = [(1.95, 3.2), (1.8, 4.2), (2.0, 5.2), (2.1, 6.8), (1.95, 8.0), (2.2, 9.2), (2.25, 11.0)]
  nail = lathe(arc(1.2, 1.5, 2.3, -90.0, 90.0, 8), sides: 16).flattened(0.4)
  skin = lathe(arc(1.9, 2.2, 2.2, -90.0, 0.0, 6) + joints + [(0.0, 11.0)], sides: 28)
  join([skin, nail.moved(point3(0.0, 1.62, 0.0))])
}

fn fork() -> Mesh {
  tines = [-2.55, -0.85, 0.85, 2.55].map(x => {
    pipe([(x, 0.0, 0.08), (x, 0.9, 0.28), (x, 2.8, 0.38), (x, 5.2, 0.42)])
  })

  head = [(0.0, 4.7), (2.7, 4.7), (3.1, 5.0), (3.0, 5.9), (2.3, 6.8), (0.9, 7.6), (0.0, 7.7)]
  handle = [(0.0, 7.2), (0.8, 7.3), (0.6, 8.6), (0.8, 11.0), (1.3, 13.6), (1.0, 14.7), (0.0, 15.0)]
  join(tines + [lathe(head, sides: 24).flattened(0.24), lathe(handle, sides: 16).flattened(0.5)])
}

fn teapot() -> Mesh {
  lid = [(2.0, 6.1), (1.9, 6.4), (1.2, 6.8), (0.35, 7.0), (0.65, 7.5), (0.45, 7.9), (0.0, 8.0)]
  body = lathe(arc(3.6, 3.4, 3.4, -90.0, 50.0, 11) + lid)
  spout = pipe([
    (2.6, 2.4, 1.1), (3.7, 2.8, 0.95), (4.5, 3.6, 0.72), (4.9, 4.7, 0.56), (5.3, 5.6, 0.48),
    (6.0, 6.2, 0.42),
  ])

  join([body, spout, handle(-3.0, 3.6, 1.8)])
}

// Half a hoop, whose ends are set in the wall of a pot at `x`.
fn handle(x: F64, z: F64, half_height: F64) -> Mesh {
  pipe(arc(2.3, half_height, z, -90.0, 90.0, 10).map(((out, up)) => (x - out, up, 0.45)))
}

fn toadstool() -> Mesh {
  stalk = arc(2.0, 1.6, 1.6, -90.0, 0.0, 5) + [(1.7, 3.0), (1.35, 4.4), (1.3, 5.6), (3.2, 6.2)]
  lathe(stalk + arc(5.4, 3.2, 6.9, 0.0, 90.0, 7))
}

fn stool() -> Mesh {
  leg = pipe([(4.6, 0.0, 0.5), (3.8, 2.4, 0.62), (3.0, 4.8, 0.7), (2.2, 7.3, 0.66)])
  seat = lathe([(0.0, 7.0), (2.0, 7.0), (4.0, 7.0), (4.4, 7.4), (4.4, 8.0), (4.0, 8.4), (0.0, 8.4)])
  join([leg, leg.turned(120.0), leg.turned(240.0), seat])
}

fn teacup() -> Mesh {
  outside = arc(4.5, 6.4, 6.4, -90.0, 0.0, 9)
  inside = arc(3.9, 4.4, 6.4, 0.0, -90.0, 6)
  grip = pipe(
    [(-3.2, 2.4), (-4.6, 2.7), (-5.7, 3.5), (-6.2, 4.6), (-5.9, 5.5), (-5.1, 5.8), (-4.2, 5.4)].map(
      ((x, z)) => (x, z, 0.42)
    )
  )

  join([lathe(outside + inside), grip])
}

fn hand() -> Mesh {
  fingers = [(-3.0, 1.9), (-1.1, 0.5), (0.9, 0.0), (2.9, 0.7)].map(((x, tip)) => {
    digit(point3(x, 0.0, tip), point3(x * 0.72, 0.0, 6.0))
  })

  thumb = digit(point3(5.6, 0.0, 4.4), point3(1.8, 0.0, 8.2))
  palm = [
    (0.0, 4.9), (2.6, 5.0), (3.3, 5.7), (3.3, 7.4), (2.7, 8.9), (1.9, 9.9), (1.9, 11.4),
    (0.0, 11.4),
  ]
  join(fingers + [thumb, lathe(palm, sides: 24).flattened(0.42)])
}

fn digit(tip: Point3, root: Point3) -> Mesh {
  shape = [(0.0, 0.25), (0.04, 0.58), (0.13, 0.78), (0.4, 0.8), (0.7, 0.86), (1.0, 0.9)]
  tube(shape.map(((along, radius)) => Joint { at: tip.mix(root, along), radius }), north)
}

fn spring() -> Mesh {
  joints = List.filled_by(61, i => {
    turns = F64(i) / 24.0
    at = point3(3.9 * (tau * turns).cos(), 3.9 * (tau * turns).sin(), 3.8 * turns)
    Joint { at, radius: 0.7 }
  })

  tube(joints, point3(0.0, 0.0, 1.0), sides: 12)
}
