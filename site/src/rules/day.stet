// One day in the town, from its first tick to dusk.
import ./crowd { Citizen, Crowd, CutOff }
import ./paving { Ground, Stone }
import ./riddle { Verdict }
import ./rope { Laying, Rope, Ropes, is_never_crossed, rope_supply }
import ./slide { Slide, Sliding }
import ./solids { Solid }
import ./town { bare_ground, tree_stones }
import ./track { passage_ticks }
import ./visit { Color, Visit, color_of }
import ./week { Weekday }
import ./whistle { Blow, Blowing, Obstacle, breath_ticks }

part proofs/two_days

// `unwarded` is the same crowd on the same day with no ropes and no whistle, which shows what the
// warden has done for them.
pub type Day {
  pub readonly weekday: Weekday,
  pub readonly seed: Int,
  pub readonly visits: List<Visit>,
  pub readonly crowd: Crowd,
  pub readonly unwarded: Crowd,
  pub readonly ropes: Ropes = Ropes(),
  pub readonly blows: List<Blow> = [],
  pub readonly tick: Int = 0,
}
  // Nobody is ever walking through a house, a tree or an outline.
  claim every citizen in @crowd.citizens {
    if citizen.doing is :walking(walk) {
      bare_ground.is_open(walk.stone)
        and not @visits.any(visit => visit.visitor.covered_at(@tick).has(walk.stone))
    }
  }
  // Nothing that the warden does changes a visitor, moves the clock or reaches the other town.
  claim every method {
    @visits.size == (old @visits).size
      and every i, visit in @visits { identical(visit.visitor, (old @visits)[i].visitor) }
  }
  claim every method except [advance] { @tick == old @tick and identical(@unwarded, old @unwarded) }
  // Nobody in the other town is ever answering a whistle.
  claim every citizen in @unwarded.citizens {
    if citizen.doing is :walking(walk) { walk.call is none }
  }
  // The whistle is never blown twice within four seconds.
  claim every i in 1..@blows.size { @blows[i].tick - @blows[i - 1].tick >= breath_ticks }

pub fn Day.new(weekday: Weekday, seed: Int) -> Day {
  Day.with_visits(weekday, seed, weekday.draw_visits(seed))
}

pub fn Day.with_visits(weekday: Weekday, seed: Int, take visits: List<Visit>) -> Day {
  claim identical(result.crowd, result.unwarded)
  claim result.tick == 0 and result.ropes.spare == rope_supply

  Day { weekday, seed, visits, crowd: Crowd(seed), unwarded: Crowd(seed) }
}

pub fn Day.is_over(self) -> Bool { @tick >= @weekday.ticks() }

pub fn Day.advance(edit self) {
  claim if (old self).is_over() { identical(self, old self) }
  claim if not (old self).is_over() {
    covered = covered_by(@visits, @tick)
    @tick == old @tick + 1
      and @crowd.follows(old @crowd, @tick, ground_under(@ropes.laid, covered), covered)
      and @unwarded.follows(old @unwarded, @tick, ground_under([], covered), covered)
  }

  claim identical(self, Day { ..old self, crowd: @crowd, unwarded: @unwarded, tick: @tick })

  // No walker goes onto a stone that's under a rope.
  claim every i, citizen in @crowd.citizens {
    if citizen.doing is :walking(walk) and @ropes.laid.any(rope => rope.stones().has(walk.stone)) {
      (old @crowd).citizens[i].doing is :walking(before) and before.stone == walk.stone
    }
  }

  // Nor does anyone cross a rope, unless it was laid on top of them.
  claim every i, citizen in @crowd.citizens {
    every rope in @ropes.laid { keeps_to_one_side((old @crowd).citizens[i], citizen, rope) }
  }

  if @is_over() { return }
  @tick += 1
  covered = covered_by(@visits, @tick)
  ground = ground_under(@ropes.laid, covered)
  @crowd.advance(@tick, ground, covered)
  prove every i, citizen in @crowd.citizens {
    every rope in @ropes.laid { keeps_to_one_side((old @crowd).citizens[i], citizen, rope) }
  } by {
    if (old @crowd).citizens[i].doing is :walking(was) and citizen.doing is :walking(walk) {
      if walk.stone != was.stone and not rope.stones().has(was.stone) {
        is_never_crossed(rope, ground, was.stone, walk.heading, walk.stone)
      }
    }
  }

  @unwarded.advance(@tick, ground_under([], covered), covered)
}

spec fn keeps_to_one_side(before: Citizen, after: Citizen, rope: Rope) -> Bool {
  if before.doing is :walking(was) and after.doing is :walking(walk) and walk.stone != was.stone {
    rope.stones().has(was.stone) or not rope.is_touched(was.stone, walk.stone)
  }
}

// The stones that any outline touches at `tick`. This is all that the citizens know of the
// visitors.
fn covered_by(visits: [Visit], tick: Int) -> List<Stone> {
  claim every stone: Stone {
    result.has(stone) == visits.any(visit => visit.visitor.covered_at(tick).has(stone))
  }

  visits.flat_map(visit => visit.visitor.covered_at(tick))
}

fn ground_under(ropes: [Rope], covered: [Stone]) -> Ground {
  claim every stone: Stone {
    result.is_open(stone)
      == (bare_ground.is_open(stone)
        and not ropes.any(rope => rope.stones().has(stone))
        and not covered.has(stone))
  }

  var ground = bare_ground
  ground.close(ropes.flat_map(rope => rope.stones()))
  ground.close(covered)
  ground
}

// The ground round the ropes that are out and this tick's outlines, as the claims have it. It's
// kept apart from `ground`, so that a slip in the code can't change the claims too.
pub spec fn Day.present_ground(self) -> Ground {
  ground_under(@ropes.laid, covered_by(@visits, @tick))
}

fn Day.ground(self) -> Ground { ground_under(@ropes.laid, covered_by(@visits, @tick)) }

// Whether only the ropes have changed since `before`, and the routes that go round them.
spec fn Day.is_rerouted(self, before: Day) -> Bool {
  identical(self, Day { ..before, ropes: @ropes, crowd: @crowd })
    and @crowd.is_replanned(before.crowd, @present_ground())
}

pub fn Day.lay(edit self, rope: Rope) -> Laying {
  claim result == (old @ropes).verdict_on(rope)
  claim @ropes.laid == if result == :laid { old @ropes.laid + [rope] } else { old @ropes.laid }
  claim @is_rerouted(old self)

  outcome = @ropes.lay(rope)
  @replan()
  outcome
}

pub fn Day.reclaim(edit self, rope: Rope) {
  claim @ropes.laid == old @ropes.laid.filter(other => other != rope)
  claim @ropes.spare == old @ropes.spare + if old @ropes.laid.has(rope) { 1 } else { 0 }
  claim @is_rerouted(old self)

  @ropes.reclaim(rope)
  @replan()
}

pub fn Day.reclaim_all(edit self) {
  claim @ropes.laid.is_empty() and @ropes.spare == rope_supply
  claim @is_rerouted(old self)

  @ropes.reclaim_all()
  @replan()
}

// The ropes all move before anyone thinks again, so that no call is lost to a moment in between.
pub fn Day.slide(edit self, slide: Slide) -> Sliding {
  spec before = old @ropes.laid
  claim (result == :unmoved) == (not before.has(slide.rope) or (slide.dx == 0 and slide.dy == 0))
  claim if result != :unmoved { (result == :slid) == slide.can_be_made(before) }
  claim @ropes.laid.size == before.size and @ropes.spare == old @ropes.spare
  claim if result == :slid {
    @is_rerouted(old self) and every i, rope in before { slide.takes(rope, @ropes.laid[i]) }
  } else {
    identical(self, old self)
  }

  // Whatever comes of it, no fence comes apart at a post.
  claim every i, one in before {
    every j, other in before {
      if share_a_post(one, other) { share_a_post(@ropes.laid[i], @ropes.laid[j]) }
    }
  }

  // Nor is anyone moved, or any errand run or changed.
  claim @crowd.errands == old @crowd.errands
    and every i, citizen in @crowd.citizens { is_undisturbed((old @crowd).citizens[i], citizen) }

  if not @ropes.laid.has(slide.rope) or (slide.dx == 0 and slide.dy == 0) { return :unmoved }
  @ropes = slide.applied_to(@ropes) catch snag { return :refused(snag) }
  @replan()
  :slid
}

spec fn share_a_post(one: Rope, other: Rope) -> Bool {
  one.from == other.from or one.from == other.to or one.to == other.from or one.to == other.to
}

spec fn is_undisturbed(before: Citizen, after: Citizen) -> Bool {
  :walking(was) = before.doing else return identical(before, after)
  after.doing is :walking(walk)
    and (walk.stone, walk.heading, walk.offset) == (was.stone, was.heading, was.offset)
    and walk.goal == was.goal
}

fn Day.replan(edit self) { @crowd.replan(@ground()) }

// How long it is until the whistle can be blown again.
pub fn Day.ticks_to_breathe(self) -> Int {
  last = @blows.last() else return 0
  max(0, last.tick + breath_ticks - @tick)
}

pub fn Day.blow(edit self, stone: Stone) -> Blowing {
  spec present = (old self).present_ground()
  spec is_too_soon = (old @blows).last() is some(last) and old @tick - last.tick < breath_ticks
  claim (result == :too_soon) == is_too_soon
  claim (result == :blown) == (not is_too_soon and present.is_open(stone))
  claim if result == :blown {
    identical(self, Day { ..old self, crowd: @crowd, blows: @blows })
      and @blows == old @blows + [Blow { stone, tick: @tick }]
      and @crowd.has_answered(old @crowd, stone, @tick, present)
  } else {
    identical(self, old self)
  }

  // Whatever comes of it, it runs no errand, changes none, and takes nobody in or out of doors.
  claim @crowd.errands == old @crowd.errands and every i, citizen in @crowd.citizens {
    citizen.walk()?.goal == (old @crowd).citizens[i].walk()?.goal
  }

  if @ticks_to_breathe() > 0 { return :too_soon }
  ground = @ground()
  if not ground.is_open(stone) { return :refused(@obstacle_on(stone)) }
  @blows.push(Blow { stone, tick: @tick })
  @crowd.answer(stone, @tick, ground)
  :blown
}

// Of several things on one closed stone, this is the one that's drawn on top.
fn Day.obstacle_on(self, stone: Stone) -> Obstacle {
  if @ropes.laid.any(rope => rope.stones().has(stone)) { return :rope }
  if covered_by(@visits, @tick).has(stone) { return :outline }
  if tree_stones.has(stone) { :tree } else { :house }
}

// Whom the ropes and the outlines keep from their doors, as they are now.
pub fn Day.cut_off(self) -> CutOff {
  spec ground = @present_ground()
  claim every i, citizen in @crowd.citizens { result.walkers.has(i) == citizen.has_no_way(ground) }
  claim result.walkers.size == @crowd.count_with_no_way(ground)
  claim every door: Stone {
    result.doors.has(door)
      == any citizen in @crowd.citizens { citizen.is_cut_off_from(door, ground) }
  }

  @crowd.cut_off(@ground())
}

// The position in `visits` of the visitor that has the card of this color now.
pub fn Day.visit_on(self, card: Color) -> Size? {
  claim if result is some(number) { @has_visitor(number) and color_of(number) == card }
  claim (result is none)
    == not any number in 0..@visits.size { @has_visitor(number) and color_of(number) == card }

  for number, visit in @visits {
    if color_of(number) == card and visit.visitor.is_present(@tick) { return number }
  }

  none
}

spec fn Day.has_visitor(self, number: Int) -> Bool {
  0 <= number < @visits.size and 0 <= @tick - @visits[number].visitor.arrival < passage_ticks
}

pub fn Day.name(edit self, card: Color, name: Solid) -> Verdict {
  spec asked = (old self).visit_on(card)
  claim (result != :ignored)
    == (asked is some(number) and (old @visits)[number].riddle.allows(name, @tick))
  claim if asked is some(number) and result != :ignored {
    (result == :right) == (name == @visits[number].visitor.solid)
      and @visits[number].riddle.is_solved == (result == :right)
      and @visits[number].riddle.was_solved_at_once()
        == (result == :right and (old @visits)[number].riddle.ruled_out.is_empty())
  }

  // A name touches only its own visitor's riddle, and the citizens hear nothing of it.
  claim identical(self, Day { ..old self, visits: @visits })
  claim every i, visit in @visits {
    (asked == some(i) and result != :ignored) or identical(visit, (old @visits)[i])
  }

  number = @visit_on(card) else return :ignored
  @visits[number].name(name, @tick)
}
