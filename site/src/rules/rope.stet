// The warden's rope. There's a fixed number of lengths, and each can be laid and reclaimed at will.
import ./geometry { Point, center_of, distance_to_segment }
import ./paving { Ground, Step, Stone }

part proofs/fences

pub const rope_supply = 8
pub const longest_rope = 12

// A length of rope, tied between posts on two stones.
pub data Rope { from: Stone, to: Stone }
  where from != to, from.squared_distance(to) <= longest_rope * longest_rope

// The rope from `from` that ends as near to `target` as it can reach.
pub fn stretch(from: Stone, target: Stone) -> Rope? {
  claim (result is none) == (from == target)
  claim if result is some(rope) { rope.from == from and lies_under(from, target, rope.to) }
  claim if result is some(rope) and from.squared_distance(target) <= longest_rope * longest_rope {
    rope.to == target
  }

  if from == target { return none }
  stones = stones_between(from, target)
  proof stops_lie_under(from, target, stones)
  proof stops_run_between(from, target, stones)
  to = stones.last_where(stone => from.squared_distance(stone) <= longest_rope * longest_rope)
    else panic("the first stone is always within reach")
  Rope { from, to }
}

// The stones that the rope closes. Each touches the next, if only at a corner, and since nobody may
// cut a corner, nobody gets across.
pub fn Rope.stones(self) -> List<Stone> {
  claim every stone: Stone { result.has(stone) == lies_under(@from, @to, stone) }

  stones = stones_between(@from, @to)
  proof stops_lie_under(@from, @to, stones)
  stones
}

// A line that's more across than down lies over one stone in each column that it passes, which is
// the one that it's nearest to there. A steeper one has a stone in each row. A tie goes to the
// south or the east.
spec fn lies_under(from: Stone, to: Stone, stone: Stone) -> Bool {
  (dx, dy, x, y) = (to.x - from.x, to.y - from.y, stone.x - from.x, stone.y - from.y)
  if dx.abs() >= dy.abs() {
    min(0, dx) <= x <= max(0, dx) and is_nearest(y, dy * x.abs(), dx.abs())
  } else {
    min(0, dy) <= y <= max(0, dy) and is_nearest(x, dx * y.abs(), dy.abs())
  }
}

// Whether `whole` is within a half of the fraction `top` / `bottom`.
spec fn is_nearest(whole: Int, top: Int, bottom: Int) -> Bool {
  -bottom < 2 * (whole * bottom - top) <= bottom
}

fn stones_between(from: Stone, to: Stone) -> List<Stone> {
  claim result.size == steps_between(from, to) + 1
  claim every i, stone in result { is_stop(from, to, i, stone) }

  steps = max(1, max((to.x - from.x).abs(), (to.y - from.y).abs()))
  List.filled_by(steps + 1, i => {
    Stone { x: part_way(from.x, to.x, i, steps), y: part_way(from.y, to.y, i, steps) }
  })
}

// The whole number that's nearest to `step` steps out of `steps`, on the way from `from` to `to`.
fn part_way(from: Int, to: Int, step: Int, steps: Int) -> Int {
  proved require from >= 0, to >= 0, steps > 0, 0 <= step <= steps
  claim is_nearest(result - from, (to - from) * step, steps)

  (2 * (from * (steps - step) + to * step) + steps) / (2 * steps)
}

pub fn Rope.distance_to(self, p: Point) -> F64 {
  distance_to_segment(p, center_of(@from), center_of(@to))
}

pub fn Rope.is_same_as(self, other: Rope) -> Bool {
  self == other or (@from == other.to and @to == other.from)
}

pub type Ropes { pub readonly laid: List<Rope>, pub readonly spare: Size }
  // No rope is ever lost, and none comes from nowhere.
  claim @laid.size + @spare == rope_supply
  // Nor is one wasted on the same two posts as another.
  claim every later in 0..@laid.size {
    every earlier in 0..later { not @laid[earlier].is_same_as(@laid[later]) }
  }

pub fn Ropes.new() -> Ropes { Ropes { laid: [], spare: rope_supply } }

pub type Laying = laid | none_spare | already_there

// What has to come of trying to lay the rope.
pub spec fn Ropes.verdict_on(self, rope: Rope) -> Laying {
  if @laid.has(rope) or @laid.any(other => other.from == rope.to and other.to == rope.from) {
    return :already_there
  }

  if @laid.size < rope_supply { :laid } else { :none_spare }
}

pub fn Ropes.lay(edit self, rope: Rope) -> Laying {
  claim result == (old self).verdict_on(rope)
  claim if result == :laid { @laid == old @laid + [rope] } else { identical(self, old self) }

  if @laid.any(other => other.is_same_as(rope)) { return :already_there }
  if @spare == 0 { return :none_spare }
  @laid.push(rope)
  @spare -= 1
  :laid
}

// Any rope that's been laid can be taken back, and the others stay where they are.
pub fn Ropes.reclaim(edit self, rope: Rope) {
  claim @laid == old @laid.filter(other => other != rope)
  claim @spare == old @spare + if old @laid.has(rope) { 1 } else { 0 }

  @laid.retain(other => other != rope)
  @spare = rope_supply - @laid.size
}

pub fn Ropes.reclaim_all(edit self) {
  claim @spare == rope_supply

  self = Ropes()
}

// Ropes along one slanting line are equally near a point only to within rounding.
const hair = 1e-9

// The rope that passes nearest to the point, if any is within `reach`. Of several that are equally
// near it's the shortest, since a longer one can be picked up somewhere else.
pub fn Ropes.nearest(self, p: Point, reach: F64) -> Rope? {
  claim (result is none) == not @laid.any(rope => rope.distance_to(p) <= reach)
  claim if result is some(rope) { @laid.has(rope) and rope.distance_to(p) <= reach }

  // The warden never loses a rope in place of one that's plainly nearer, or as near and shorter.
  claim every other in @laid {
    if result is some(rope) and other.distance_to(p) <= rope.distance_to(p) {
      rope.distance_to(p) <= other.distance_to(p) + hair
        and rope.from.squared_distance(rope.to) <= other.from.squared_distance(other.to)
    }
  }

  in_reach = @laid.filter(rope => rope.distance_to(p) <= reach)
  closest = try in_reach.min_by(rope => rope.distance_to(p))
  least = closest.distance_to(p)
  prove least <= least + hair
  prove every other in in_reach { least + hair <= other.distance_to(p) + hair } by {
    hair_keeps_order(least, other.distance_to(p))
  }

  tied = in_reach.filter(rope => rope.distance_to(p) <= least + hair)
  tied.min_by(rope => rope.from.squared_distance(rope.to))
}

proof fn hair_keeps_order(near: F64, far: F64) {
  require near <= far
  claim near + hair <= far + hair
}

// The post that stands nearest to the point, if any is within `reach`.
pub fn Ropes.nearest_post(self, p: Point, reach: F64, apart_from: Stone? = none) -> Stone? {
  posts = @laid.flat_map(rope => [rope.from, rope.to])
  posts
    .filter(post => apart_from != post and (center_of(post) - p).length() <= reach)
    .min_by(post => (center_of(post) - p).length())
}
