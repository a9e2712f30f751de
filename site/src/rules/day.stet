// One day in the town, from its first tick to dusk.
import ./crowd { Crowd }
import ./paving { Ground, Stone }
import ./riddle { Verdict }
import ./rope { Laying, Rope, Ropes }
import ./solids { Solid }
import ./town { Square, bare_ground }
import ./visit { Visit }
import ./week { Weekday }

// `unwarded` is the same crowd on the same day with no ropes, which shows what the warden has done
// for them.
pub type Day {
  pub readonly weekday: Weekday,
  pub readonly visits: List<Visit>,
  pub readonly crowd: Crowd,
  pub readonly unwarded: Crowd,
  pub readonly ropes: Ropes = Ropes(),
  pub readonly tick: Int = 0,
}

pub fn Day.new(weekday: Weekday, seed: Int) -> Day {
  Day.with_visits(weekday, seed, weekday.draw_visits(seed))
}

pub fn Day.with_visits(weekday: Weekday, seed: Int, take visits: List<Visit>) -> Day {
  Day { weekday, visits, crowd: Crowd(seed), unwarded: Crowd(seed) }
}

pub fn Day.is_over(self) -> Bool { @tick >= @weekday.ticks() }

pub fn Day.advance(edit self) {
  if @is_over() { return }
  @tick += 1
  covered = @covered()
  @crowd.advance(@tick, @ground(@ropes.laid), covered)
  @unwarded.advance(@tick, @ground([]), covered)
}

fn Day.covered(self) -> List<Stone> { @visits.flat_map(visit => visit.visitor.covered_at(@tick)) }

// All that the citizens know of the day.
fn Day.ground(self, ropes: [Rope]) -> Ground {
  claim every stone: Stone {
    result.is_open(stone)
      == (bare_ground.is_open(stone)
        and not ropes.any(rope => rope.stones().has(stone))
        and not @visits.any(visit => visit.visitor.covered_at(@tick).has(stone)))
  }

  var ground = bare_ground
  ground.close(ropes.flat_map(rope => rope.stones()))
  ground.close(@covered())
  ground
}

pub fn Day.lay(edit self, rope: Rope) -> Laying {
  outcome = @ropes.lay(rope)
  @replan()
  outcome
}

pub fn Day.reclaim(edit self, rope: Rope) {
  @ropes.reclaim(rope)
  @replan()
}

pub fn Day.reclaim_all(edit self) {
  @ropes.reclaim_all()
  @replan()
}

fn Day.replan(edit self) { @crowd.replan(@ground(@ropes.laid)) }

// The position in `visits` of the visitor that's in the square now.
pub fn Day.visit_in(self, square: Square) -> Size? {
  @visits.find_where(visit => visit.visitor.square == square and visit.visitor.is_present(@tick))
}

pub fn Day.name(edit self, square: Square, name: Solid) -> Verdict {
  number = @visit_in(square) else return :ignored
  @visits[number].name(name, @tick)
}

pub fn Day.named_at_once(self) -> Size { @visits.count(visit => visit.riddle.was_solved_at_once()) }

// Each aim that's met at dusk earns a star. Some visitors do far more harm than others, so the
// warden is judged against the same day without one.
pub table Aim | title: Str {
  errands     | "Get more errands run"
  safety      | "Halve the number lifted away"
  naming      | "Name each visitor first time"
}

pub table Day.meets(self, aim: Aim) -> Bool {
  _ | :errands => @crowd.errands > @unwarded.errands
  _ | :safety  => 2 * @crowd.lifted <= @unwarded.lifted
  _ | :naming  => @named_at_once() == @visits.size
}

pub fn Day.stars(self) -> Size { Aim.all.count(aim => @meets(aim)) }
