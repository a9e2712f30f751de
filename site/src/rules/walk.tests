import ./fixtures { ground_without }
import ./paving { rows }

fn ticks_to_arrive(take walk: Walk, ground: Ground) -> Int {
  for tick in 0..1000 {
    if walk.has_arrived() { return tick }
    walk.advance(ground)
  }

  panic("the walker never arrived")
}

const start = Stone { x: 2, y: 2 }

test "a walk takes a tick for each fifth of a stone" {
  expect ticks_to_arrive(Walk(start, Stone { x: 6, y: 2 }), Ground()) == 20
  expect ticks_to_arrive(Walk(start, Stone { x: 6, y: 5 }), Ground()) == 26
}

test "a walker waits while there's no way through, and goes on once there is" {
  wall = ground_without(List.filled_by(rows, y => Stone { x: 4, y }))
  var walk = Walk(start, Stone { x: 6, y: 2 })
  for _ in 0..30 { walk.advance(wall) }
  expect walk.route is none and walk.position() == point(2.0, 2.0)
  expect ticks_to_arrive(walk, Ground()) == 20
}

test "a walker turns back from a stone that closes in front of them" {
  ahead = Stone { x: 3, y: 2 }
  var walk = Walk(start, Stone { x: 6, y: 2 })
  for _ in 0..2 { walk.advance(Ground()) }
  expect walk.position() == point(2.4, 2.0)

  walk.advance(ground_without([ahead]))
  expect walk.position() == point(2.2, 2.0)
  expect ticks_to_arrive(walk, ground_without([ahead])) == 1 + 5 + 5 + 5 + 7 + 5
}

test "the stones ahead run from the walker to the goal" {
  var walk = Walk(start, Stone { x: 5, y: 2 })
  for _ in 0..4 { walk.advance(Ground()) }
  expect walk.stones_ahead() == [Stone { x: 4, y: 2 }, Stone { x: 5, y: 2 }]
}

test "however the ground changes, a walker moves smoothly" (changes: List<List<Step>>) {
  var walk = Walk(start, Stone { x: 9, y: 6 })
  for closed in changes {
    before = walk.position()
    ground = ground_without(closed.filter_map(step => walk.stone.after(step)))
    walk.advance(ground)
    expect (walk.position() - before).length() < 0.21
    walk.plan(ground)
    expect walk.stones_ahead().all(stone => ground.is_open(stone))
  }
}

// A yard in the corner of town, which is small enough for closed stones to get in the way.
const yard = 6
type Spot = Int where 0 <= it < yard * yard

fn stone_at(spot: Int) -> Stone { Stone { x: spot % yard, y: spot / yard } }

// The fewest ticks in which someone can cross the yard. This shares nothing with the real search.
fn fewest_ticks(closed: [Spot], from: Spot, goal: Spot) -> Int? {
  var best: List<Int?> = List.filled(yard * yard, none)
  best[from] = 0
  for _ in 0..yard * yard {
    for pair in 0..best.size * best.size {
      (here, there) = (pair / best.size, pair % best.size)
      (dx, dy) = (there % yard - here % yard, there / yard - here / yard)
      if max(dx.abs(), dy.abs()) != 1 { continue }
      passed = [there, here + dx, there - dx]
      if closed.any(spot => spot != here and passed.has(spot)) { continue }
      ticks = (best[here] else continue) + if dx == 0 or dy == 0 { 5 } else { 7 }
      best[there] = min(ticks, best[there] else ticks)
    }
  }

  best[goal]
}

test "a whole walk takes no longer than it must" (closed: List<Spot>, from: Spot, goal: Spot) {
  walls = List.filled_by(yard + 1, i => [Stone { x: yard, y: i }, Stone { x: i, y: yard }])
  ground = ground_without(walls.flat_map(pair => pair) + closed.map(spot => stone_at(spot)))
  var walk = Walk(stone_at(from), stone_at(goal))
  if fewest_ticks(closed, from, goal) is some(ticks) {
    expect ticks_to_arrive(walk, ground) == ticks
  } else {
    walk.advance(ground)
    expect walk.route is none and walk.offset == 0 and walk.stone == stone_at(from)
  }
}

const door = Stone { x: 42, y: 9 }
const whistled = Stone { x: 20, y: 12 }

fn called_walk(ground: Ground) -> Walk {
  var walk = Walk(Stone { x: 24, y: 12 }, door)
  walk.answer(whistled, ground)
  walk
}

fn ticks_to_answer(edit walk: Walk, ground: Ground) -> Int {
  for tick in 0..1000 {
    if walk.call is none { return tick }
    walk.advance(ground)
    expect not walk.has_arrived() and walk.goal == door
  }

  panic("the call never ended")
}

test "someone who's called walks four stones west, and then sets off for the same door" {
  var walk = called_walk(Ground())
  expect walk.route == some([:west, :west, :west, :west])
  expect ticks_to_answer(edit walk, Ground()) == 20 and walk.position() == point(20.0, 12.0)
  expect walk.stones_ahead().last() == door
  expect ticks_to_arrive(walk, Ground()) == 19 * 5 + 3 * 7
}

test "round a rope it's 8.8 stones to the whistle's stone" {
  ground = ground_without(List.filled_by(5, i => Stone { x: 22, y: 10 + i }))
  var walk = called_walk(ground)
  expect ticks_to_answer(edit walk, ground) == 44 and walk.position() == point(20.0, 12.0)
}

test "a call ends as soon as its stone is shut in, and doesn't come back" {
  shut_in = ground_without(Step.all.filter_map(step => whistled.after(step)))
  expect called_walk(shut_in).call is none and called_walk(shut_in).stones_ahead().last() == door

  var walk = called_walk(Ground())
  for _ in 0..each(0..10) { walk.advance(Ground()) }
  if each(true, false) { walk.advance(shut_in) } else { walk.plan(shut_in) }
  expect walk.call is none and walk.stones_ahead().last() == door

  walk.plan(Ground())
  expect walk.call is none
}

test "a later call replaces an earlier one, even if there's no route to it" {
  var walk = called_walk(Ground())
  later = Stone { x: 24, y: 15 }
  walk.answer(later, Ground())
  expect walk.stones_ahead().last() == later
  walk.answer(whistled, ground_without([whistled]))
  expect walk.call is none and walk.stones_ahead().last() == door
}

test "someone who's called walks past their own door, and comes back to it" {
  var walk = Walk(Stone { x: 40, y: 9 }, door)
  walk.answer(Stone { x: 43, y: 9 }, Ground())
  expect ticks_to_arrive(walk, Ground()) == 20
}

test "someone who's called to the stone that they're on loses no time by it" {
  var walk = Walk(start, Stone { x: 6, y: 2 })
  ticks = each(0..10)
  for _ in 0..ticks { walk.advance(Ground()) }
  walk.answer(walk.stone, Ground())
  expect ticks_to_arrive(walk, Ground()) == 20 - ticks
}
