// Someone on their way across town. They see the ground as it is now, and nothing more.
import ./geometry { Point, center_of, point }
import ./paving { Ground, Step, Stone }
import ./route { Survey, is_cut_off, is_shortest, shortest_route }

// A walker covers a fifth of a stone in each tick. `offset` is how many fifths they are past the
// middle of `stone`, in the direction of `heading`, and it's negative as they come up to it.
// `goal` is their errand's door, and `call` is a stone that a whistle has called them to first.
pub type Walk {
  pub readonly stone: Stone,
  pub readonly goal: Stone,
  pub readonly call: Stone? = none,
  pub readonly heading: Step = :east,
  pub readonly offset: Int = 0,
  pub readonly route: List<Step>? = none,
}
  claim 2 * @offset.abs() < @heading.length

pub fn Walk.new(stone: Stone, goal: Stone) -> Walk { Walk { stone, goal } }

pub fn Walk.position(self) -> Point {
  along = F64(@offset) / F64(@heading.length)
  center_of(@stone) + point(F64(@heading.dx), F64(@heading.dy)) * along
}

// Someone who has been called walks past their own door.
pub fn Walk.has_arrived(self) -> Bool { @call is none and @stone == @goal and @offset == 0 }

pub fn Walk.plan(edit self, ground: Ground) {
  claim identical(self, Walk { ..old self, call: @call, route: @route })
  claim @heeds(old @call, ground) and @is_planned(ground)

  if @call is some(call) and not @has_reached(call) {
    @route = shortest_route(ground, @stone, call)
    if @route is not none { return }
  }

  @call = none
  @route = shortest_route(ground, @stone, @goal)
}

// Someone who's already past the middle of the stone doesn't turn back for it.
fn Walk.has_reached(self, stone: Stone) -> Bool { @stone == stone and @offset >= 0 }

// Calls them to the stone, in place of any earlier call.
pub fn Walk.answer(edit self, call: Stone, ground: Ground) {
  claim @is_in_step_with(old self) and @heeds(call, ground) and @is_planned(ground)

  @call = call
  @plan(ground)
}

// Whether they've kept the call for just as long as they haven't reached it, and have a route to
// it.
pub spec fn Walk.heeds(self, call: Stone?, ground: Ground) -> Bool {
  stone = call else return @call is none
  is_over = (@stone == stone and @offset >= 0) or is_cut_off(ground, @stone, stone)
  if is_over { @call is none } else { @call == some(stone) }
}

// Whether they know a shortest route over this ground, or else know that there's none.
pub spec fn Walk.is_planned(self, ground: Ground) -> Bool {
  route = @route else return @call is none and is_cut_off(ground, @stone, @goal)
  is_shortest(ground, @stone, route, @call else @goal)
}

// Whether the two are alike in all but their calls, and the routes that they have in mind.
pub spec fn Walk.is_in_step_with(self, other: Walk) -> Bool {
  @stone == other.stone
    and @goal == other.goal
    and @heading == other.heading
    and @offset == other.offset
}

// Whether this is where `before` has to be after walking for a tick.
pub spec fn Walk.follows(self, before: Walk, ground: Ground) -> Bool {
  if @goal != before.goal or not @heeds(before.call, ground) { return false }

  // In the middle of each stone, they set off along a shortest route over the present ground. They
  // stand still only if they've arrived, or if there's no route at all.
  if before.offset == 0 {
    return @stone == before.stone
      and @is_planned(ground)
      and if @route?.first() is some(step) {
        @heading == step and @offset == 1
      } else {
        @offset == 0
      }
  }

  // They turn back just when the way has closed since they set off.
  if before.offset > 0 and not ground.allows(before.stone, before.heading) {
    return @stone == before.stone
      and @heading == before.heading.opposite()
      and @offset == 1 - before.offset
  }

  // Otherwise they go straight on, by a fifth of a stone.
  @heading == before.heading
    and if @stone == before.stone {
      @offset == before.offset + 1
    } else {
      before.stone.after(@heading) == some(@stone)
        and @offset == before.offset + 1 - @heading.length
    }
}

// Moves the walker on by one tick.
pub fn Walk.advance(edit self, ground: Ground) {
  claim @follows(old self, ground)

  // Nobody ever walks onto a closed stone, cuts the corner of one, or jumps.
  claim @stone == old @stone
    or (ground.allows(old @stone, @heading) and (old @stone).after(@heading) == some(@stone))
  claim @stone == old @stone or ground.is_open(@stone)

  // Nobody dawdles who has somewhere to go and a way to get there.
  claim @offset != old @offset or @has_arrived() or is_cut_off(ground, @stone, @goal)

  if @offset == 0 { return @set_off(ground) }
  @carry_on(ground)

  // A call ends at once, even between two stones.
  call = @call else return
  var survey = Survey(ground)
  if @has_reached(call) or not survey.has_way(@stone, call, @route else []) { @plan(ground) }
}

fn Walk.set_off(edit self, ground: Ground) {
  proved require @offset == 0

  @plan(ground)
  if @route?.first() is some(step) {
    @heading = step
    @offset = 1
  }
}

fn Walk.carry_on(edit self, ground: Ground) {
  if @offset > 0 and not ground.allows(@stone, @heading) {
    // The way has closed since they set off, so they turn back.
    @heading = @heading.opposite()
    @offset = -@offset
  }

  @offset += 1
  if 2 * @offset > @heading.length {
    @stone = @stone.after(@heading) else panic("an allowed step stays in town")
    @offset -= @heading.length
    @follow_route()
  }
}

// Keeps `route` starting from `stone`, so that it can be shown.
fn Walk.follow_route(edit self) {
  claim identical(self, Walk { ..old self, route: @route })

  if @route is some(route) {
    @route = if route.first() == some(@heading) { copy route[1..] } else { [] }
  }
}

// The stones that the walker means to cross, after the one that they're on.
pub fn Walk.stones_ahead(self) -> List<Stone> {
  var stones = List<Stone>(), at = @stone
  for step in @route else [] {
    at = at.after(step) else panic("a route stays in town")
    stones.push(at)
  }

  stones
}
