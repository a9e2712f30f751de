// Where each visitor's number goes. That depends only on what the town already shows, so it gives
// away nothing of what they'll do.
import ../rules/day { Day }
import ../rules/geometry { Point, center_of, point }
import ../rules/paving { Step, Stone, columns, rows }
import ../rules/visitor { Visitor }
import ../rules/whistle { earshot }
import ./slices { arrowhead }

// A tag is the same size on any screen. On the narrowest, this is its radius in stones.
const radius = 2.0

// The tag stands next to `anchor`, which is as far as the outline reaches on that side.
pub data Tag { key number: Size, anchor: Point, side: Step }

// Near the town's edge, all of the first four may be in the way.
const sides = [Step.north, :south, :east, :west, :north_east, :north_west, :south_east, :south_west]

fn toward(side: Step) -> Point {
  point(F64(side.dx), F64(side.dy)).normalize() else panic("a step goes somewhere")
}

fn Tag.center(self, size: F64 = radius) -> Point { @anchor + toward(@side) * (1.3 * size) }

// How far a point is outside the tag and its rim, on whichever screen that's least. On a wide one
// the tag is smaller in stones, but nearer to its anchor.
fn Tag.gap_to(self, p: Point) -> F64 {
  sizes = List.filled_by(8, i => radius * F64(i + 1) / 8.0)
  sizes.map(size => (p - @center(size: size)).length() - 1.2 * size).min()
    else panic("there are eight")
}

fn Tag.is_in_town(self) -> Bool {
  center = @center() + point(0.5, 0.5)
  radius <= center.x <= F64(columns) - radius and radius <= center.y <= F64(rows) - radius
}

// Each goes north of its outline, unless another side is less in the way. `whistle` is the stone
// that a raised whistle is aimed at.
pub fn tags_of(day: Day, whistle: Stone? = none) -> List<Tag> {
  present = day.visits.filter(visit => visit.visitor.is_present(day.tick))
  heads = present.filter_map(visit => arrowhead(try visit.known_track()))
  var tags = List<Tag>()
  for number, visit in day.visits {
    if not visit.visitor.is_present(day.tick) { continue }
    best = places_for(number, visit.visitor, day.tick).min_by(tag => {
      hides_tag = tags.any(other => (other.center() - tag.center()).length() < 2.0 * radius)
      hides_tip = heads.any(head => tag.gap_to(head[1]) < 0.0)
      on_arrows = heads.sum(head => head.count(p => tag.gap_to(p) < 0.4))
      into_earshot = whistle.map(stone => max(0.0, F64(earshot) - tag.gap_to(center_of(stone))))

      // Each of these is worse than all that come after it.
      (
        not tag.is_in_town(),
        hides_tag,
        hides_tip,
        tag.hides_stone(whistle),
        on_arrows,
        into_earshot else 0.0,
        tag.hides_another_outline(day),
      )
    })

    tags.push(best else panic("an outline has eight sides"))
  }

  tags
}

fn places_for(number: Size, visitor: Visitor, tick: Int) -> List<Tag> {
  // At the very tick when it lands there's no outline yet, so this looks at where it touches.
  outline = visitor.outline_at(max(F64(tick), F64(visitor.arrival) + 0.01))
  points = outline.loops.flat_map(points => points)
  sides.list().map(side => {
    anchor = points.max_by(p => p.dot(toward(side))) else panic("a visitor has an outline")
    Tag { number, anchor, side }
  })
}

// Now and then a tag has nowhere better to go, and the page lets the stone show through it.
pub fn Tag.hides_stone(self, stone: Stone?) -> Bool {
  stone is some(aim) and @gap_to(center_of(aim)) < 0.7
}

fn Tag.hides_another_outline(self, day: Day) -> Bool {
  for number, visit in day.visits {
    stones = visit.visitor.covered_at(day.tick)
    if number != @number and stones.any(stone => (center_of(stone) - @center()).length() < radius) {
      return true
    }
  }

  false
}
