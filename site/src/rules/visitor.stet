// One solid's passage through the plane. It sinks straight down at a steady speed, without turning.
import ./crowd { ticks_per_second }
import ./geometry { Point, Point3 }
import ./mesh { Mesh }
import ./outline { Outline, slice }
import ./paving { Stone }
import ./solids { Solid }
import ./town { Square }

// Every visitor takes this long, so the time that's left gives nothing away.
pub const passage_ticks = 25 * ticks_per_second

// `mesh` is the solid as it is at the tick of its arrival, when it just touches the plane.
// `covers` has the stones that its outline touches at each tick from then on.
pub type Visitor {
  pub readonly solid: Solid,
  pub readonly square: Square,
  pub readonly center: Point,
  pub readonly arrival: Int,
  pub readonly mesh: Mesh,
  pub readonly height: F64,
  covers: List<List<Stone>>,
} where covers.size == passage_ticks

pub fn Visitor.new(solid: Solid, square: Square, y: F64, degrees: F64, arrival: Int) -> Visitor {
  center = Point { x: square.x, y }
  mesh = solid.mesh().turned(degrees).moved(Point3.of(center, 0.0))
  height = mesh.bounds().1.z
  covers =
    List.filled_by(passage_ticks, age => slice(mesh, sunk(height, F64(age))).covered_stones())
  Visitor { solid, square, center, arrival, mesh, height, covers }
}

fn sunk(height: F64, age: F64) -> F64 { height * age / F64(passage_ticks) }

pub fn Visitor.departure(self) -> Int { @arrival + passage_ticks }

pub fn Visitor.is_present(self, tick: Int) -> Bool { @arrival <= tick < @departure() }

// How far its lowest point is below the plane. `time` is in ticks, and may lie between two of them.
pub fn Visitor.depth_at(self, time: F64) -> F64 { sunk(@height, time - F64(@arrival)) }

pub fn Visitor.outline_at(self, time: F64) -> Outline { slice(@mesh, @depth_at(time)) }

pub fn Visitor.covered_at(self, tick: Int) -> [Stone] {
  if @is_present(tick) { @covers[tick - @arrival] } else { [] }
}

// The stones that it covers now, or will before it has gone.
pub fn Visitor.spread_from(self, tick: Int) -> Set<Stone> {
  claim every stone: Stone {
    result.has(stone) == any later in tick..@departure() { @covered_at(later).has(stone) }
  }

  var spread = Set<Stone>()
  for later in tick..@departure() {
    for stone in @covered_at(later) { spread.add(stone) }
  }

  spread
}
