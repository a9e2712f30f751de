// The citizens, who run errands from house to house all day.
import random
import ./clock { ticks_per_second }
import ./geometry { Point }
import ./paving { Ground, Stone }
import ./route { Survey, is_cut_off }
import ./town { houses }
import ./walk { Walk }
import ./whistle { carries }

pub const population = 32

const rest_ticks = ticks_per_second
pub const lifted_ticks = 6 * ticks_per_second

// Errands are long, so that many of them cross the squares.
const shortest_errand = 24

pub type Doing = indoors(until: Int) | walking(walk: Walk) | lifted(from: Point, since: Int)

// Flatlanders know one another by feel, so whoever comes up to an outline stops to feel it. They're
// then satisfied for a while. This is what makes a growing outline dangerous.
pub type Curiosity { began_feeling: Int? = none }

const feeling_ticks = 3 * ticks_per_second
const satisfied_ticks = 6 * ticks_per_second

fn Curiosity.new() -> Curiosity { Curiosity {} }

fn Curiosity.arouse(edit self, tick: Int) {
  if @began_feeling is some(began) and tick < began + feeling_ticks + satisfied_ticks { return }
  @began_feeling = tick
}

// Someone who's interrupted is as satisfied as if they had just finished.
fn Curiosity.interrupt(edit self, tick: Int) {
  if @is_feeling(tick) { @began_feeling = tick - feeling_ticks }
}

pub fn Curiosity.is_feeling(self, tick: Int) -> Bool {
  @began_feeling is some(began) and tick < began + feeling_ticks
}

// Each citizen draws their own errands, so what happens to one doesn't change where another goes.
pub data Citizen {
  last_door: Stone,
  doing: Doing,
  whims: random.Rng,
  curiosity: Curiosity = Curiosity(),
}

pub type Crowd {
  pub readonly citizens: List<Citizen>,
  pub readonly errands: Int = 0,
  pub readonly lifted: Int = 0,
}
  claim @citizens.size == population
  claim @errands >= 0 and @lifted >= 0

pub fn Crowd.new(seed: Int) -> Crowd {
  claim result.errands == 0 and result.lifted == 0
  claim every citizen in result.citizens { citizen.doing is :indoors(_) }

  citizens = List.filled_by(population, i => {
    last_door = houses[i % houses.size].doorstep
    Citizen { last_door, doing: :indoors(i * 7 % population * 2), whims: random.stream(seed, i) }
  })

  Crowd { citizens }
}

type Event = nothing | arrived | was_lifted

// Whether this is what has to become of `before` at `tick`.
spec fn Citizen.follows(
  self,
  before: Citizen,
  tick: Int,
  ground: Ground,
  covered: [Stone],
) -> Bool {
  match before.doing {
    :indoors(until) => {
      if tick < until or not ground.is_open(before.last_door) { return identical(self, before) }
      @doing is :walking(walk)
        and (walk.stone == before.last_door and walk.offset == 0 and walk.is_planned(ground))
        and walk.call is none
        and (@last_door == before.last_door and @curiosity == before.curiosity)
    }
    :lifted(_, since) => {
      if tick < since + lifted_ticks { return identical(self, before) }
      identical(self, Citizen { ..before, doing: @doing }) and @is_resting_from(tick)
    }
    :walking(walk) => {
      if covered.has(walk.stone) {
        return @doing is :lifted(_, since) and since == tick and @last_door == before.last_door
      }

      // Someone who's answering a whistle stops for nothing.
      is_free = walk.call is none
      is_passing = is_free and any stone in covered { stone.is_beside(walk.stone) }
      if not @curiosity.follows(before.curiosity, tick, is_passing) { return false }
      if is_free and @curiosity.began_feeling is some(began) and tick < began + feeling_ticks {
        return identical(self, Citizen { ..before, curiosity: @curiosity })
      }

      match @doing {
        :walking(next) =>
          next.follows(walk, ground) and not next.has_arrived() and @last_door == before.last_door
        :indoors(_) => (walk.stone == walk.goal and walk.offset.abs() <= 1)
          and (if walk.call is some(call) {
            call == walk.goal or is_cut_off(ground, walk.stone, call)
          })
          and (@last_door == walk.goal and @is_resting_from(tick))
        :lifted(_, _) => false
      }
    }
  }
}

spec fn Citizen.is_resting_from(self, tick: Int) -> Bool {
  @doing is :indoors(until) and until == tick + rest_ticks
}

// Only an outline on the next stone starts someone feeling, and it does unless they're satisfied.
spec fn Curiosity.follows(self, before: Curiosity, tick: Int, is_passing: Bool) -> Bool {
  is_satisfied =
    before.began_feeling is some(began) and tick - began < feeling_ticks + satisfied_ticks
  if is_passing and not is_satisfied { @began_feeling == some(tick) } else { self == before }
}

spec fn has_come_in(before: Citizen, after: Citizen) -> Bool {
  before.doing is :walking(_) and after.doing is :indoors(_)
}

spec fn is_caught(citizen: Citizen, covered: [Stone]) -> Bool {
  citizen.doing is :walking(walk) and covered.has(walk.stone)
}

// Whether everyone has done as they have to at `tick`, and each errand and each lifting has been
// counted once.
pub spec fn Crowd.follows(
  self,
  before: Crowd,
  tick: Int,
  ground: Ground,
  covered: [Stone],
) -> Bool {
  errands = range_list(0, population).count(i => has_come_in(before.citizens[i], @citizens[i]))
  @errands == before.errands + errands
    and @lifted == before.lifted + before.citizens.count(citizen => is_caught(citizen, covered))
    and every i, citizen in @citizens { citizen.follows(before.citizens[i], tick, ground, covered) }
}

// Moves everyone on to `tick`. `covered` is the stones that the outlines touch now.
pub fn Crowd.advance(edit self, tick: Int, ground: Ground, covered: [Stone]) {
  claim @follows(old self, tick, ground, covered)

  for edit citizen in @citizens {
    match citizen.advance(tick, ground, covered) {
      :arrived => @errands += 1
      :was_lifted => @lifted += 1
      :nothing => continue
    }
  }
}

fn Citizen.advance(edit self, tick: Int, ground: Ground, covered: [Stone]) -> Event {
  claim @follows(old self, tick, ground, covered)
  claim (result == :arrived) == has_come_in(old self, self)

  // Someone is lifted just when they're out of doors, and an outline touches the stone they're on.
  claim (result == :was_lifted) == (old @doing is :walking(walk) and covered.has(walk.stone))

  match edit @doing {
    :indoors(until) => if tick >= until and ground.is_open(@last_door) { @go_out(ground) }
    :lifted(_, since) => if tick >= since + lifted_ticks { @doing = :indoors(tick + rest_ticks) }
    :walking(walk) => {
      if covered.has(walk.stone) {
        @doing = :lifted(walk.position(), tick)
        return :was_lifted
      }

      if walk.call is none {
        if covered.any(stone => stone.is_beside(walk.stone)) { @curiosity.arouse(tick) }
        if @curiosity.is_feeling(tick) { return :nothing }
      }

      walk.advance(ground)
      if walk.has_arrived() {
        @last_door = walk.goal
        @doing = :indoors(tick + rest_ticks)
        return :arrived
      }
    }
  }

  :nothing
}

fn Citizen.go_out(edit self, ground: Ground) {
  far_doors = houses
    .map(house => house.doorstep)
    .filter(door => door.squared_distance(@last_door) >= shortest_errand * shortest_errand)
  goal = @whims.choice(far_doors) else panic("every house has another that's far from it")
  var walk = Walk(@last_door, goal)
  walk.plan(ground)
  @doing = :walking(walk)
}

// Whether every walker has a shortest route over this ground, and nothing else is new.
pub spec fn Crowd.is_replanned(self, before: Crowd, ground: Ground) -> Bool {
  @errands == before.errands
    and @lifted == before.lifted
    and every i, citizen in @citizens { citizen.is_replanned(before.citizens[i], ground) }
}

spec fn Citizen.is_replanned(self, before: Citizen, ground: Ground) -> Bool {
  :walking(was) = before.doing else return identical(self, before)
  identical(self, Citizen { ..before, doing: @doing })
    and @doing is :walking(walk)
    and walk.is_in_step_with(was)
    and walk.heeds(was.call, ground)
    and walk.is_planned(ground)
}

// Has everyone think again at once, so that the effect of a rope shows even while time is stopped.
pub fn Crowd.replan(edit self, ground: Ground) {
  claim @is_replanned(old self, ground)

  for edit citizen in @citizens {
    if edit citizen.doing is :walking(walk) { walk.plan(ground) }
  }
}

// Whether they would hear a whistle that's blown at this stone.
pub fn Citizen.hears(self, stone: Stone) -> Bool {
  claim result
    == (@doing is :walking(walk)
      and (walk.stone.x - stone.x) * (walk.stone.x - stone.x)
          + (walk.stone.y - stone.y) * (walk.stone.y - stone.y)
        <= 25)

  @doing is :walking(walk) and carries(stone, walk.stone)
}

// Whether those who heard the whistle have turned toward it, and nothing else is new.
pub spec fn Crowd.has_answered(
  self,
  before: Crowd,
  stone: Stone,
  tick: Int,
  ground: Ground,
) -> Bool {
  @errands == before.errands and @lifted == before.lifted and every i, citizen in @citizens {
    citizen.has_answered(before.citizens[i], stone, tick, ground)
  }
}

spec fn Citizen.has_answered(
  self,
  before: Citizen,
  stone: Stone,
  tick: Int,
  ground: Ground,
) -> Bool {
  if not before.hears(stone) { return identical(self, before) }
  was_feeling = before.curiosity.began_feeling is some(began) and tick < began + feeling_ticks
  identical(self, Citizen { ..before, doing: @doing, curiosity: @curiosity })
    and (before.doing is :walking(was)
      and @doing is :walking(walk)
      and walk.is_in_step_with(was)
      and walk.heeds(stone, ground)
      and walk.is_planned(ground))
    and if was_feeling {
      @curiosity.began_feeling is some(began) and began + feeling_ticks == tick
    } else {
      @curiosity == before.curiosity
    }
}

// Calls everyone within earshot to the stone. They turn at once, even while time is stopped.
pub fn Crowd.answer(edit self, stone: Stone, tick: Int, ground: Ground) {
  claim @has_answered(old self, stone, tick, ground)

  for edit citizen in @citizens { citizen.answer(stone, tick, ground) }
}

fn Citizen.answer(edit self, stone: Stone, tick: Int, ground: Ground) {
  claim @has_answered(old self, stone, tick, ground)

  if not @hears(stone) { return }
  @curiosity.interrupt(tick)
  if edit @doing is :walking(walk) { walk.answer(stone, ground) }
}

pub fn Citizen.walk(self) -> Walk? {
  if @doing is :walking(walk) { walk } else { none }
}

// Those who have no way through, by their places in the crowd, and the doors that they're bound
// for.
pub data CutOff { walkers: Set<Int>, doors: Set<Stone> }

// A walker's own route doesn't settle this, since they don't think again between stones or while
// they feel an outline, and it may lead to a whistle's stone.
pub fn Crowd.cut_off(self, ground: Ground) -> CutOff {
  claim every i, citizen in @citizens { result.walkers.has(i) == citizen.has_no_way(ground) }
  claim result.walkers.size == @count_with_no_way(ground)
  claim every door: Stone {
    result.doors.has(door) == any citizen in @citizens { citizen.is_cut_off_from(door, ground) }
  }

  var survey = Survey(ground), walkers = Set<Int>(), doors = Set<Stone>()
  for i, citizen in @citizens {
    invariant every n: Int {
      walkers.has(n) == (0 <= n < i and @citizens[n].has_no_way(ground))
    }

    invariant walkers.size == @citizens[..i].count(earlier => earlier.has_no_way(ground))

    :walking(walk) = citizen.doing else continue
    if survey.has_way(walk.stone, walk.goal, walk.route else []) { continue }
    walkers.add(i)
    doors.add(walk.goal)
  }

  CutOff { walkers, doors }
}

// Whether they're out of doors, and no route leads from their stone to their errand's door.
pub spec fn Citizen.has_no_way(self, ground: Ground) -> Bool {
  @doing is :walking(walk) and is_cut_off(ground, walk.stone, walk.goal)
}

pub spec fn Citizen.is_cut_off_from(self, door: Stone, ground: Ground) -> Bool {
  @doing is :walking(walk) and walk.goal == door and is_cut_off(ground, walk.stone, door)
}

pub spec fn Crowd.count_with_no_way(self, ground: Ground) -> Int {
  @citizens.count(citizen => citizen.has_no_way(ground))
}
