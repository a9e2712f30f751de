// Pulling a rope along without taking it up. Its posts move, with every end that's tied to them.
import ./paving { Stone, columns, rows }
import ./rope { Rope, Ropes, longest_rope }

// The rope's posts go `dx` columns to the east and `dy` rows to the south.
pub data Slide { rope: Rope, dx: Int = 0, dy: Int = 0 }

// Why a slide can't be made.
pub type Snag = out_of_town | too_long | ends_meet | doubled

pub type Sliding = slid | unmoved | refused(snag: Snag)

pub fn Slide.moves(self, post: Stone) -> Bool { post == @rope.from or post == @rope.to }

// The column and row that it would leave a post on, which may be out of town.
pub fn Slide.place_of(self, post: Stone) -> (Int, Int) {
  if @moves(post) { (post.x + @dx, post.y + @dy) } else { (post.x, post.y) }
}

fn Slide.pull(self, rope: Rope) -> Rope {
  ((x, y), (to_x, to_y)) = (@place_of(rope.from), @place_of(rope.to))
  from = Stone.at(x, y) else fail Snag.out_of_town
  to = Stone.at(to_x, to_y) else fail Snag.out_of_town
  if from == to { fail Snag.ends_meet }
  if from.squared_distance(to) > longest_rope * longest_rope { fail Snag.too_long }
  Rope { from, to }
}

// The ropes as the slide would leave them.
pub fn Slide.applied_to(self, ropes: Ropes) -> Ropes {
  // Leaving town is the plainest reason, so it's given before any that a tied rope has.
  _ = @pull(@rope)

  var pulled = Ropes()
  for rope in ropes.laid {
    if pulled.lay(@pull(rope)) == :already_there { fail Snag.doubled }
  }

  pulled
}

pub fn Slide.snag_in(self, ropes: Ropes) -> Snag? {
  _ = @applied_to(ropes) catch snag { return snag }
  none
}
