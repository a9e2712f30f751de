// Pulling a rope along without taking it up. Its posts move, with every end that's tied to them.
import ./paving { Stone, columns, rows }
import ./rope { Rope, Ropes, longest_rope }

// The rope's posts go `dx` columns to the east and `dy` rows to the south.
pub data Slide { rope: Rope, dx: Int = 0, dy: Int = 0 }

// Why a slide can't be made.
pub type Snag = out_of_town | too_long | ends_meet | doubled

pub type Sliding = slid | unmoved | refused(snag: Snag)

pub fn Slide.moves(self, post: Stone) -> Bool { post == @rope.from or post == @rope.to }

// The column and row that it would leave a post on, which may be out of town.
pub fn Slide.place_of(self, post: Stone) -> (Int, Int) {
  if @moves(post) { (post.x + @dx, post.y + @dy) } else { (post.x, post.y) }
}

// Where a post has to end up. The claims go by this, and share nothing with the code.
spec fn Slide.goal_of(self, post: Stone) -> (Int, Int) {
  share = if [@rope.from, @rope.to].has(post) { 1 } else { 0 }
  (post.x + share * @dx, post.y + share * @dy)
}

pub spec fn Slide.takes(self, before: Rope, after: Rope) -> Bool {
  @goal_of(before.from) == (after.from.x, after.from.y)
    and @goal_of(before.to) == (after.to.x, after.to.y)
}

// Whether the rope would still be in town, and neither too long nor of no length.
spec fn Slide.suits(self, rope: Rope) -> Bool {
  ((x, y), (to_x, to_y)) = (@goal_of(rope.from), @goal_of(rope.to))
  (0 <= x < columns and 0 <= y < rows and 0 <= to_x < columns and 0 <= to_y < rows)
    and (x, y) != (to_x, to_y)
    and (x - to_x) * (x - to_x) + (y - to_y) * (y - to_y) <= longest_rope * longest_rope
}

spec fn Slide.doubles(self, one: Rope, other: Rope) -> Bool {
  (from, to) = (@goal_of(one.from), @goal_of(one.to))
  (from == @goal_of(other.from) and to == @goal_of(other.to))
    or (from == @goal_of(other.to) and to == @goal_of(other.from))
}

pub spec fn Slide.can_be_made(self, laid: [Rope]) -> Bool {
  @suits(@rope) and every later, rope in laid {
    @suits(rope) and every earlier in 0..later { not @doubles(laid[earlier], rope) }
  }
}

fn Slide.pull(self, rope: Rope) -> Rope {
  claim succeeds == @suits(rope)
  claim if succeeds { @takes(rope, result) }

  ((x, y), (to_x, to_y)) = (@place_of(rope.from), @place_of(rope.to))
  from = Stone.at(x, y) else fail Snag.out_of_town
  to = Stone.at(to_x, to_y) else fail Snag.out_of_town
  if from == to { fail Snag.ends_meet }
  if from.squared_distance(to) > longest_rope * longest_rope { fail Snag.too_long }
  Rope { from, to }
}

// The ropes as the slide would leave them.
pub fn Slide.applied_to(self, ropes: Ropes) -> Ropes {
  claim succeeds == @can_be_made(ropes.laid)
  claim if succeeds {
    result.laid.size == ropes.laid.size
      and every i, rope in ropes.laid { @takes(rope, result.laid[i]) }
  }

  // Leaving town is the plainest reason, so it's given before any that a tied rope has.
  _ = @pull(@rope)

  var pulled = Ropes()
  for rope in ropes.laid {
    if pulled.lay(@pull(rope)) == :already_there { fail Snag.doubled }
  }

  pulled
}

pub fn Slide.snag_in(self, ropes: Ropes) -> Snag? {
  claim (result is none) == @can_be_made(ropes.laid)

  _ = @applied_to(ropes) catch snag { return snag }
  none
}
