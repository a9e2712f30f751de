// What a solid looks like to someone who lives in a plane that passes through it.
import ./geometry { Point, center_of, crossing, point }
import ./mesh { Mesh }
import ./paving { Stone, columns, rows }

// A flat shape. Its loops run one way round what's solid, and the other way round a hole.
pub data Outline { loops: List<List<Point>> = [] }

// An edge of a mesh that passes through the plane, as its lower corner and then its upper one.
type Edge = (Size, Size)

// The slice of the solid at the height `level`.
pub fn slice(mesh: Mesh, level: F64) -> Outline {
  var links = Map<Edge, Edge>()
  for panel in mesh.panels {
    link_across(mesh, level, [panel.a, panel.b, panel.c], edit links)
    link_across(mesh, level, [panel.a, panel.c, panel.d], edit links)
  }

  var outline = Outline {}
  for start in links.keys() {
    var points = List<Point>(), edge = start
    while links.swap_remove(edge) is some(next) {
      points.push(crossing(mesh.corners[edge.0], mesh.corners[edge.1], level))
      edge = next
    }

    if not points.is_empty() { outline.loops.push(points) }
  }

  outline
}

// If the plane cuts the triangle, the outline comes in by the edge that runs down through the plane
// and leaves by the one that runs up. A corner that's in the plane counts as above it.
fn link_across(mesh: Mesh, level: F64, triangle: [Size; 3], edit links: Map<Edge, Edge>) {
  var entry: Edge? = none, exit: Edge? = none
  for i, from in triangle {
    to = triangle[(i + 1) % 3]
    match (mesh.corners[from].z < level, mesh.corners[to].z < level) {
      (false, true) => entry = (to, from)
      (true, false) => exit = (from, to)
      else => continue
    }
  }

  if entry is some(entered) and exit is some(left) { links[entered] = left }
}

pub fn Outline.moved(self, by: Point) -> Outline {
  Outline { loops: @loops.map(points => points.map(p => p + by)) }
}

// The stones that the shape touches, however slightly.
pub fn Outline.covered_stones(self) -> List<Stone> {
  var stones = Set<Stone>(), crossings = List.filled(rows, List<(F64, Int)>())
  for points in @loops {
    for i, from in points {
      to = points[(i + 1) % points.size]
      add_stones_along(from, to, edit stones)
      add_row_crossings(from, to, edit crossings)
    }
  }

  for y, row in crossings {
    add_stones_inside(y, row.sorted_by(crossing => crossing.0), edit stones)
  }

  stones.keys()
}

fn add_stones_along(from: Point, to: Point, edit stones: Set<Stone>) {
  (low, high, along) = (from.min(to), from.max(to), to - from)
  reach = (along.x.abs() + along.y.abs()) / 2.0
  for y in nearest(low.y)..=nearest(high.y) {
    for x in nearest(low.x)..=nearest(high.x) {
      stone = Stone.at(x, y) else continue
      if along.cross(center_of(stone) - from).abs() <= reach { stones.add(stone) }
    }
  }
}

fn nearest(coordinate: F64) -> Int { coordinate.round().to_int_clamped() }

// Notes where the edge crosses the middle of each row, and whether it's heading south or north.
fn add_row_crossings(from: Point, to: Point, edit crossings: List<List<(F64, Int)>>) {
  first = min(from.y, to.y).ceil().to_int_clamped(0, rows)
  end = max(from.y, to.y).ceil().to_int_clamped(0, rows)
  for y in first..end {
    x = from.mix(to, (F64(y) - from.y) / (to.y - from.y)).x
    crossings[y].push((x, if to.y > from.y { 1 } else { -1 }))
  }
}

// A point is inside if the edges to the west of it don't cancel out.
fn add_stones_inside(y: Int, crossings: [(F64, Int)], edit stones: Set<Stone>) {
  var winding = 0
  for i in 1..crossings.size {
    winding += crossings[i - 1].1
    if winding == 0 { continue }
    for x in nearest(crossings[i - 1].0)..=nearest(crossings[i].0) {
      if Stone.at(x, y) is some(stone) { stones.add(stone) }
    }
  }
}
