// Where two parts of a solid overlap, each has a loop of its own. Flatland sees only the border of
// the whole, and a line inside it would give away a spout that's still hidden in its pot.
import ./geometry { Point }
import ./outline { Outline }

pub data Segment { from: Point, to: Point }

// The pieces of the loops that have solid on one side and open ground on the other.
pub fn border_of(outline: Outline) -> List<Segment> {
  edges = outline.loops.flat_map(edges_of).filter(edge => edge.from != edge.to)
  if outline.loops.size == 1 { return edges }
  edges
    .flat_map(edge => edge.split_by(edges))
    .filter(piece => windings(edges, piece.just_outside()) == 0)
}

fn edges_of(points: List<Point>) -> List<Segment> {
  List.filled_by(points.size, i => Segment { from: points[i], to: points[(i + 1) % points.size] })
}

fn Segment.at(self, share: F64) -> Point { @from.mix(@to, share) }

fn Segment.just_outside(self) -> Point {
  @at(0.5) - (@to - @from).perpendicular().normalize_or_zero() * 1e-6
}

fn Segment.split_by(self, others: [Segment]) -> List<Segment> {
  cuts = (others.filter_map(other => @crossed_at(other)) + [0.0, 1.0]).sorted()
  List.filled_by(cuts.size - 1, i => Segment { from: @at(cuts[i]), to: @at(cuts[i + 1]) })
}

// How far along this segment the other one crosses it, as a share of its length.
fn Segment.crossed_at(self, other: Segment) -> F64? {
  (along, across, gap) = (@to - @from, other.to - other.from, other.from - @from)
  skew = along.cross(across)
  if skew == 0.0 { return none }
  (share, other_share) = (gap.cross(across) / skew, gap.cross(along) / skew)
  if 1e-9 < share < 1.0 - 1e-9 and 0.0 <= other_share <= 1.0 { share } else { none }
}

// How many times the edges wind round the point, counted along a ray to the east of it.
fn windings(edges: [Segment], p: Point) -> Int {
  edges.sum(edge => {
    side = (edge.to - edge.from).cross(p - edge.from)
    if edge.from.y <= p.y < edge.to.y and side > 0.0 { return 1 }
    if edge.to.y <= p.y < edge.from.y and side < 0.0 { return -1 }
    0
  })
}
