import ./fixtures { day_with, doings, run_until }
import ./paving { Step }
import ./rope { rope, stretch }
import ./route { shortest_route }
import ./visitor { Visitor, roaming_sphere, stalk_with_cap, track }

// Other tests use these two, which are here because only this file may write a Day's fields.

// No time passes for the citizens, so at a later tick they're still as they were.
pub fn with_clock_at(day: Day, tick: Int) -> Day { Day { ..day, tick } }

pub fn with_crowds(day: Day, crowd: Crowd, unwarded: Crowd) -> Day {
  Day { ..day, crowd, unwarded }
}

test "nobody acts on what hasn't happened yet" {
  set_time_limit(2m)
  var early = day_with([Visitor.in_square(:sphere, :market, 15.0, 0.0, 100)])
  var never_comes = day_with([Visitor.in_square(:cone, :west, 12.0, 0.0, 9999)])
  run_until(edit early, 100)
  run_until(edit never_comes, 100)
  expect doings(early.crowd) == doings(never_comes.crowd)

  run_until(edit early, 200)
  run_until(edit never_comes, 200)
  expect doings(early.crowd) != doings(never_comes.crowd)
}

test "two visitors that look alike so far are met alike, right up to the tick when they differ" {
  set_time_limit(2m)
  ropes: List<Rope> = each([], [rope(19, 10, 28, 10), rope(19, 10, 19, 19)])
  (thin, capped) = (stalk_with_cap(:finger, 2.0, 20), stalk_with_cap(:toadstool, 6.0, 20))
  seed = each(1, 2)
  var one = Day.with_visits(:monday, seed, [Visit(thin, [])])
  var other = Day.with_visits(:monday, seed, [Visit(capped, [])])
  for tick in 1..=170 {
    one.advance()
    other.advance()
    if tick == 50 { expect other.name(:coral, :toadstool) == :right }
    for laid in if tick == 60 { ropes } else { [] } {
      expect one.lay(laid) == :laid and other.lay(laid) == :laid
    }

    expect thin.outline_at(F64(tick)) == capped.outline_at(F64(tick))
    expect doings(one.crowd) == doings(other.crowd)
    expect doings(one.unwarded) == doings(other.unwarded)
  }

  one.advance()
  other.advance()
  expect other.unwarded.lifted > one.unwarded.lifted
}

test "naming a visitor tells the warden, but not the citizens" {
  set_time_limit(2m)
  var named = day_with([Visitor.in_square(:cone, :market, 15.0, 0.0, 10)])
  run_until(edit named, 20)
  var unnamed = copy named
  expect named.name(:coral, :cone) == :right
  expect named.visits[0].forecast(20) is not none and unnamed.visits[0].forecast(20) is none

  run_until(edit named, 150)
  run_until(edit unnamed, 150)
  expect doings(named.crowd) == doings(unnamed.crowd)
}

test "a roaming visitor's forecast has what it's yet to cover, and not what's merely near" {
  var day = day_with([roaming_sphere()])
  run_until(edit day, 60)
  expect day.visits[0].forecast(60) is none and day.name(:coral, :sphere) == :right
  spread = day.visits[0].forecast(60) else panic("the sphere has been named")
  expect spread.has(Stone { x: 21, y: 16 }) and not spread.has(Stone { x: 12, y: 20 })

  // It has left this stone behind by the time that it's half through.
  behind = Stone { x: 10, y: 10 }
  expect spread.has(behind) and day.visits[0].forecast(150)?.has(behind) == false
}

test "an outline passes over a house, its doorstep and a rope, and harms none of them" {
  set_time_limit(2m)
  var day = day_with([Visitor(:sphere, track(6.0, 6.0, 12.0, 6.0), 0.0, -100)])
  expect day.lay(rope(9, 3, 9, 9)) == :laid

  // The first citizen lives there, and waits indoors until the doorstep is clear.
  while day.tick == 0 or day.visits[0].visitor.covered_at(day.tick).has(Stone { x: 7, y: 5 }) {
    expect day.crowd.citizens[0].doing is :indoors(_)
    day.advance()
  }

  expect day.tick > 100 and day.crowd.citizens[0].doing is :walking(_)
  run_until(edit day, 201)
  expect day.ropes.laid == [rope(9, 3, 9, 9)] and day.cut_off().doors.is_empty()
}

test "a visitor can be named only on its own card, while it's there" {
  var day = day_with([Visitor.in_square(:cone, :market, 15.0, 0.0, 10)])
  expect day.name(:coral, :cone) == :ignored
  run_until(edit day, 10)
  expect day.name(:teal, :cone) == :ignored
  expect day.name(:coral, :cone) == :right
}

test "each visitor has one card for all of its passage, and a card has nobody else meanwhile" {
  var day = Day(each(Weekday.all), 1)
  for tick in 0..day.weekday.ticks() {
    day.tick = tick
    shown = Color.all.filter_map(card => day.visit_on(card))
    for number, visit in day.visits {
      expect shown.has(number) == visit.visitor.is_present(tick)
      if shown.has(number) { expect day.visit_on(Color.all[number % 3]) == number }
    }
  }
}

test "nobody is ever left walking inside an outline" {
  set_time_limit(2m)
  var day = day_with([Visitor.in_square(each(Solid.stool, Solid.teacup), :market, 15.0, 0.0, 60)])
  while day.tick < 370 {
    day.advance()
    covered = day.visits[0].visitor.outline_at(F64(day.tick)).covered_stones()
    expect day.crowd.citizens
      .filter_map(citizen => citizen.walk())
      .all(walk => not covered.has(walk.stone))
  }

  expect day.crowd.lifted > 0
}

test "routes avoid a rope as soon as it's laid, and return when it's reclaimed" {
  var day = Day(:monday, 1)
  run_until(edit day, 40)
  fence = rope(23, 9, 23, 21)
  expect crossings(day, fence) > 0
  expect day.lay(fence) == :laid
  expect crossings(day, fence) == 0
  day.reclaim(fence)
  expect crossings(day, fence) > 0
}

fn crossings(day: Day, fence: Rope) -> Size {
  walks = day.crowd.citizens.filter_map(citizen => citizen.walk())
  walks.count(walk => walk.stones_ahead().any(stone => fence.stones().has(stone)))
}

test "a rope that's laid and taken back within a tick leaves no trace on the day" {
  set_time_limit(2m)
  var roped = day_with([Visitor.in_square(:cone, :market, 15.0, 0.0, 10)])
  run_until(edit roped, 83)
  var untouched = copy roped
  for y in [0, 12] { expect roped.lay(rope(23, y, 23, y + 12)) == :laid }
  expect doings(roped.crowd) != doings(untouched.crowd)

  roped.reclaim_all()
  run_until(edit roped, 200)
  run_until(edit untouched, 200)
  expect doings(roped.crowd) == doings(untouched.crowd)
}

type Someone = Int where 0 <= it < 8
type Ticks = Int where 1 <= it <= 7

type Move =
  | wait(Ticks)
  | rope_beside(Someone, Step, Stone)
  | whistle_beside(Someone, Step, Step)
  | slide_newest(Step)
  | reclaim_oldest
  | reclaim_all

type Moves = List<Move> where it.size <= 24

// Claims say nothing of a call that panics, so this tries moves where they're most in the way.
test "whatever is roped or whistled and whenever, the day goes on and nobody jumps" (moves: Moves) {
  set_time_limit(3m)
  var day = day_with([Visitor.in_square(:cube, :west, 12.0, 0.0, -60)])
  run_until(edit day, 16)
  for move in moves {
    match move {
      :wait(ticks) => for _ in 0..ticks { advance_smoothly(edit day) }
      :rope_beside(someone, side, target) => {
        walk = day.crowd.citizens[someone].walk() else continue
        _ = day.lay(stretch(walk.stone.after(side) else continue, target) else continue)
      }
      :whistle_beside(someone, side, further) => {
        walk = day.crowd.citizens[someone].walk() else continue
        beside = walk.stone.after(side) else continue
        _ = day.blow(beside.after(further) else continue)
      }
      :slide_newest(step) => {
        _ = day.slide(Slide { rope: day.ropes.laid.last() else continue, dx: step.dx, dy: step.dy })
      }
      :reclaim_oldest => day.reclaim(day.ropes.laid.first() else continue)
      :reclaim_all => day.reclaim_all()
    }

    roped = day.ropes.laid.flat_map(laid => laid.stones())
    for walk in day.crowd.citizens.filter_map(citizen => citizen.walk()) {
      expect not walk.stones_ahead().any(stone => roped.has(stone))
    }
  }

  expect_true_cut_off(day)
}

fn advance_smoothly(edit day: Day) {
  before = day.crowd.citizens.map(citizen => citizen.walk()?.position())
  day.advance()
  for i, citizen in day.crowd.citizens {
    if before[i] is some(place) and citizen.walk() is some(walk) {
      expect (walk.position() - place).length() < 0.21
    }
  }
}

// Plays a day with ropes at fixed moments, and boils every citizen's every step down to one figure.
fn footsteps(take day: Day, ticks: Int) -> Int {
  var trail = 0
  while day.tick < ticks {
    day.advance()
    if day.tick == 33 { _ = day.lay(rope(5, 5, 9, 5)) }
    if day.tick == 101 {
      for y in [0, 12, 22] { _ = day.lay(rope(23, y, 23, min(y + 12, 31))) }
    }

    if day.tick == 187 { day.reclaim(rope(23, 12, 23, 24)) }
    if day.tick == 302 { day.reclaim_all() }
    for citizen in day.crowd.citizens {
      place = if citizen.walk() is some(walk) { walk.stone.index() * 7 + walk.offset } else { 0 }
      trail = (trail * 31 + place) % 1_000_000_007
    }
  }

  trail
}

// The claims leave open which of two equally short routes is taken, and where an errand goes. These
// figures were recorded from runs, so they show only that something has changed.
test "given the same ropes at the same moments, every citizen goes just where they always have" {
  set_time_limit(3m)

  // This was a Thursday's morning when its visitors still came down in the squares.
  visitors = [
    Visitor.in_square(:stool, :market, 18.474823316418146, 245.06679364374685, 48),
    Visitor.in_square(:teapot, :west, 18.42386232827534, 63.531816960291316, 120),
    Visitor.in_square(:cone, :east, 16.27706028860446, 135.90534430950692, 204),
  ]

  day = Day.with_visits(:thursday, 5, visitors.list().map(visitor => Visit(visitor, [])))
  expect footsteps(day, 420) == 881632608
}

test "with no whistle, Monday's citizens do just what they did before there was one" {
  set_time_limit(3m)
  (seed, trail) = each((1, 96378045), (2, 485195155), (3, 717296151))
  expect footsteps(Day(:monday, seed), Weekday.monday.ticks()) == trail
}

// Checks who's cut off, and from which doors, by searching afresh for each walker.
fn expect_true_cut_off(day: Day) {
  var ground = bare_ground
  for laid in day.ropes.laid { ground.close(laid.stones()) }
  for visit in day.visits { ground.close(visit.visitor.covered_at(day.tick)) }
  walks = day.crowd.citizens.filter_map(citizen => citizen.walk())
  cut_off = walks.filter(walk => shortest_route(ground, walk.stone, walk.goal) is none)
  expect day.cut_off().doors == Set.of(cut_off.map(walk => walk.goal))
  expect day.cut_off().walkers.keys().filter_map(i => day.crowd.citizens[i].walk()) == cut_off
}

test "a roped doorstep is cut off just while someone is bound for it, and is freed at once" {
  set_time_limit(2m)
  var day = Day(:monday, 1)
  door = Stone { x: 7, y: 5 }
  expect day.lay(rope(5, 5, 9, 5)) == :laid
  while not day.crowd.citizens.any(citizen => citizen.walk()?.goal == door) {
    expect day.cut_off().doors.is_empty() and not day.is_over()
    day.advance()
  }

  expect day.cut_off().doors.keys() == [door]
  day.reclaim(rope(5, 5, 9, 5))
  expect day.cut_off().doors.is_empty()
  expect day.lay(rope(5, 5, 9, 5)) == :laid
  expect day.cut_off().doors.keys() == [door]
}

test "an outline that closes the gap in a fence cuts doors off at that very tick, until it goes" {
  set_time_limit(3m)
  var day = day_with([Visitor.in_square(:cone, :market, 15.0, 0.0, -200)]), changes = 0
  for (from, to) in [(0, 10), (20, 31)] { expect day.lay(rope(23, from, 23, to)) == :laid }
  while day.tick < 110 {
    was_open = day.cut_off().doors.is_empty()
    day.advance()
    expect_true_cut_off(day)
    if day.cut_off().doors.is_empty() != was_open { changes += 1 }
  }

  expect changes == 2 and day.cut_off().doors.is_empty()
}
