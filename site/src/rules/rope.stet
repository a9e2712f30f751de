// The warden's rope. There's a fixed number of lengths, and each can be laid and reclaimed at will.
import ./geometry { Point, center_of, distance_to_segment }
import ./paving { Stone }

pub const rope_supply = 8
pub const longest_rope = 12

// A length of rope, tied between posts on two stones.
pub data Rope { from: Stone, to: Stone }
  where from != to, from.squared_distance(to) <= longest_rope * longest_rope

// The rope from `from` that ends as near to `target` as it can reach.
pub fn stretch(from: Stone, target: Stone) -> Rope? {
  to = stones_between(from, target)
    .last_where(stone => { from.squared_distance(stone) <= longest_rope * longest_rope })

  if to is some(end) and end != from { Rope { from, to: end } } else { none }
}

// The stones that the rope closes. Each touches the next, if only at a corner, and since nobody may
// cut a corner, nobody gets across.
pub fn Rope.stones(self) -> List<Stone> { stones_between(@from, @to) }

fn stones_between(from: Stone, to: Stone) -> List<Stone> {
  steps = max(1, max((to.x - from.x).abs(), (to.y - from.y).abs()))
  List.filled_by(steps + 1, i => {
    Stone { x: part_way(from.x, to.x, i, steps), y: part_way(from.y, to.y, i, steps) }
  })
}

// The whole number that's nearest to `step` steps out of `steps`, on the way from `from` to `to`.
fn part_way(from: Int, to: Int, step: Int, steps: Int) -> Int {
  (2 * (from * (steps - step) + to * step) + steps) / (2 * steps)
}

pub fn Rope.distance_to(self, p: Point) -> F64 {
  distance_to_segment(p, center_of(@from), center_of(@to))
}

pub fn Rope.is_same_as(self, other: Rope) -> Bool {
  self == other or (@from == other.to and @to == other.from)
}

pub type Ropes { pub readonly laid: List<Rope>, pub readonly spare: Size }
  // No rope is ever lost, and none comes from nowhere.
  claim @laid.size + @spare == rope_supply
  // Nor is one wasted on the same two posts as another.
  claim every later in 0..@laid.size {
    every earlier in 0..later { not @laid[earlier].is_same_as(@laid[later]) }
  }

pub fn Ropes.new() -> Ropes { Ropes { laid: [], spare: rope_supply } }

pub type Laying = laid | none_spare | already_there

// What has to come of trying to lay the rope.
pub spec fn Ropes.verdict_on(self, rope: Rope) -> Laying {
  if @laid.has(rope) or @laid.any(other => other.from == rope.to and other.to == rope.from) {
    return :already_there
  }

  if @laid.size < rope_supply { :laid } else { :none_spare }
}

pub fn Ropes.lay(edit self, rope: Rope) -> Laying {
  claim result == (old self).verdict_on(rope)
  claim if result == :laid { @laid == old @laid + [rope] } else { identical(self, old self) }

  if @laid.any(other => other.is_same_as(rope)) { return :already_there }
  if @spare == 0 { return :none_spare }
  @laid.push(rope)
  @spare -= 1
  :laid
}

// Any rope that's been laid can be taken back, and the others stay where they are.
pub fn Ropes.reclaim(edit self, rope: Rope) {
  claim @laid == old @laid.filter(other => other != rope)
  claim @spare == old @spare + if old @laid.has(rope) { 1 } else { 0 }

  @laid.retain(other => other != rope)
  @spare = rope_supply - @laid.size
}

pub fn Ropes.reclaim_all(edit self) {
  claim @spare == rope_supply

  self = Ropes()
}

// The rope that passes nearest to the point, if any is within `reach`.
pub fn Ropes.nearest(self, p: Point, reach: F64) -> Rope? {
  claim (result is none) == not @laid.any(rope => rope.distance_to(p) <= reach)
  claim if result is some(rope) { @laid.has(rope) and rope.distance_to(p) <= reach }

  @laid.filter(rope => rope.distance_to(p) <= reach).min_by(rope => rope.distance_to(p))
}

// The post that stands nearest to the point, if any is within `reach`.
pub fn Ropes.nearest_post(self, p: Point, reach: F64) -> Stone? {
  posts = @laid.flat_map(rope => [rope.from, rope.to])
  posts
    .filter(post => (center_of(post) - p).length() <= reach)
    .min_by(post => (center_of(post) - p).length())
}
