// Where each visitor's number goes. That depends only on the present outlines, so it gives away
// nothing of what they'll do.
import ../rules/day { Day }
import ../rules/geometry { Point, center_of, point }
import ../rules/paving { Step, columns, rows }
import ../rules/visitor { Visitor }

// A tag is the same size on any screen. On the narrowest, this is its radius in stones.
const radius = 2.0

// The tag stands next to `anchor`, which is as far as the outline reaches on that side.
pub data Tag { key number: Size, anchor: Point, side: Step }

fn toward(side: Step) -> Point { point(F64(side.dx), F64(side.dy)) }

fn Tag.center(self) -> Point { @anchor + toward(@side) * (1.3 * radius) }

fn Tag.is_in_town(self) -> Bool {
  center = @center() + point(0.5, 0.5)
  radius <= center.x <= F64(columns) - radius and radius <= center.y <= F64(rows) - radius
}

// Each goes north of its outline, unless another side is less in the way.
pub fn tags_of(day: Day) -> List<Tag> {
  var tags = List<Tag>()
  for number, visit in day.visits {
    if not visit.visitor.is_present(day.tick) { continue }
    best = places_for(number, visit.visitor, day.tick).min_by(tag => {
      hides_tag = tags.any(other => (other.center() - tag.center()).length() < 2.0 * radius)
      (not tag.is_in_town(), hides_tag, tag.hides_another_outline(day))
    })

    tags.push(best else panic("an outline has four sides"))
  }

  tags
}

fn places_for(number: Size, visitor: Visitor, tick: Int) -> List<Tag> {
  // At the very tick when it lands there's no outline yet, so this looks at where it touches.
  outline = visitor.outline_at(max(F64(tick), F64(visitor.arrival) + 0.01))
  points = outline.loops.flat_map(points => points)
  [Step.north, :south, :east, :west].list().map(side => {
    anchor = points.max_by(p => p.dot(toward(side))) else panic("a visitor has an outline")
    Tag { number, anchor, side }
  })
}

fn Tag.hides_another_outline(self, day: Day) -> Bool {
  for number, visit in day.visits {
    stones = visit.visitor.covered_at(day.tick)
    if number != @number and stones.any(stone => (center_of(stone) - @center()).length() < radius) {
      return true
    }
  }

  false
}
