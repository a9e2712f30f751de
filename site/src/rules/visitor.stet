// One solid's passage through the plane. It sinks and travels at a steady speed, without turning.
import ./geometry { Point, Point3 }
import ./mesh { Mesh }
import ./outline { Outline, slice }
import ./paving { Stone }
import ./solids { Solid }
import ./town { Square }
import ./track { Track, passage_ticks, passed }

// `mesh` is the solid as it is at the tick of its arrival, when it just touches the plane.
// `covers` has the stones that its outline touches at each tick from then on.
pub type Visitor {
  pub readonly solid: Solid,
  pub readonly track: Track,
  pub readonly arrival: Int,
  pub readonly mesh: Mesh,
  pub readonly height: F64,
  covers: List<List<Stone>>,
} where covers.size == passage_ticks
  // The stones that are kept for a tick are those of that tick's own slice, and not a later one's.
  claim every age, stones in @covers {
    stones == outline_of(@mesh, @height, @track, F64(age)).covered_stones()
  }

pub fn Visitor.new(solid: Solid, track: Track, degrees: F64, arrival: Int) -> Visitor {
  Visitor.shaped(solid, solid.mesh().turned(degrees), track, arrival)
}

// A visitor that comes straight down in one of the squares, as Monday's do.
pub fn Visitor.in_square(
  solid: Solid,
  square: Square,
  y: F64,
  degrees: F64,
  arrival: Int,
) -> Visitor {
  center = Point { x: square.x, y }
  Visitor(solid, Track { from: center, to: center }, degrees, arrival)
}

fn Visitor.shaped(solid: Solid, shape: Mesh, track: Track, arrival: Int) -> Visitor {
  mesh = shape.moved(Point3.of(track.from, 0.0))
  height = mesh.bounds().1.z
  covers =
    List.filled_by(passage_ticks, age => outline_of(mesh, height, track, F64(age)).covered_stones())
  Visitor { solid, track, arrival, mesh, height, covers }
}

fn outline_of(mesh: Mesh, height: F64, track: Track, age: F64) -> Outline {
  slice(mesh, passed(height, age)).moved(track.drift(age))
}

pub fn Visitor.departure(self) -> Int { @arrival + passage_ticks }

pub fn Visitor.is_present(self, tick: Int) -> Bool { @arrival <= tick < @departure() }

// How far its lowest point is below the plane. `time` is in ticks, and may lie between two of them.
pub fn Visitor.depth_at(self, time: F64) -> F64 { passed(@height, time - F64(@arrival)) }

// How far it is across town from where it lands.
pub fn Visitor.drift_at(self, time: F64) -> Point { @track.drift(time - F64(@arrival)) }

// How far all of `mesh` has moved.
pub fn Visitor.shift_at(self, time: F64) -> Point3 { Point3.of(@drift_at(time), -@depth_at(time)) }

pub fn Visitor.center_at(self, time: F64) -> Point { @track.from + @drift_at(time) }

pub fn Visitor.outline_at(self, time: F64) -> Outline {
  outline_of(@mesh, @height, @track, time - F64(@arrival))
}

// The outline as someone who travels with it would see it, with the visitor's center at (0, 0).
pub fn Visitor.sketch_at(self, time: F64) -> Outline { @outline_at(time).moved(-@center_at(time)) }

pub fn Visitor.covered_at(self, tick: Int) -> [Stone] {
  if @is_present(tick) { @covers[tick - @arrival] } else { [] }
}

// The stones that it covers now, or will before it has gone.
pub fn Visitor.spread_from(self, tick: Int) -> Set<Stone> {
  claim every stone: Stone {
    result.has(stone) == any later in tick..@departure() { @covered_at(later).has(stone) }
  }

  var spread = Set<Stone>()
  for later in tick..@departure() {
    for stone in @covered_at(later) { spread.add(stone) }
  }

  spread
}

// The stones are worked out ahead of time. At each tick they're those of the outline that's drawn
// for that tick, and there are none before the visitor arrives or once it has gone.
pub proof fn covers_what_is_shown(visitor: Visitor, tick: Int) {
  require visitor.arrival.abs() <= 1_000_000
  claim if not 0 <= tick - visitor.arrival < passage_ticks { visitor.covered_at(tick).is_empty() }
  claim if 0 <= tick - visitor.arrival < passage_ticks {
    if visitor.outline_at(F64(tick)) returns outline {
      visitor.covered_at(tick) == outline.covered_stones()
    }
  }
}

// At any moment, even between two ticks, its depth is in proportion to the time since it arrived.
pub proof fn sinks_steadily(visitor: Visitor, time: F64) {
  require visitor.arrival.abs() <= 1_000_000, time.abs() <= 1e6, 0.0 <= visitor.height <= 100.0

  spec speed = visitor.height / F64(passage_ticks)
  claim (visitor.depth_at(time) - speed * (time - F64(visitor.arrival))).abs() <= 1e-6
}

// So is how far it has gone across town, both to the east and to the south.
pub proof fn travels_steadily(visitor: Visitor, time: F64) {
  spec (east, south) =
    (visitor.track.to.x - visitor.track.from.x, visitor.track.to.y - visitor.track.from.y)

  require visitor.arrival.abs() <= 1_000_000,
    time.abs() <= 1e6,
    east.abs() <= 100.0,
    south.abs() <= 100.0

  spec age = time - F64(visitor.arrival)
  claim (visitor.drift_at(time).x - east / F64(passage_ticks) * age).abs() <= 1e-6
  claim (visitor.drift_at(time).y - south / F64(passage_ticks) * age).abs() <= 1e-6
}
