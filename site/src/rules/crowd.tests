import ./paving { rows }
import ./town { bare_ground }

// fixtures.tests uses these two, which are here because only this file may write a Crowd's fields.

pub fn crowd_with(errands: Size, lifted: Size) -> Crowd { Crowd { ..Crowd(1), errands, lifted } }

// The first few are on these walks, and the rest stay at home.
pub fn crowd_on(walks: [Walk]) -> Crowd {
  var crowd = Crowd(1)
  for i, edit citizen in crowd.citizens {
    citizen.doing = if walks.get(i) is some(walk) { :walking(walk) } else { :indoors(9999) }
  }

  crowd
}

fn crowd_after(ticks: Int, ground: Ground) -> Crowd {
  var crowd = Crowd(1)
  for tick in 1..=ticks { crowd.advance(tick, ground, []) }
  crowd
}

// How many stand in the middle of a stone, knowing that they have no route.
fn Crowd.waiting_count(self) -> Size {
  @citizens.count(
    citizen => citizen.walk() is some(walk) and walk.route is none and walk.offset == 0
  )
}

test "each arrival at a far door counts as one errand" {
  var crowd = Crowd(1), arrivals = 0
  for tick in 1..=400 {
    doors = crowd.citizens.map(citizen => citizen.last_door)
    crowd.advance(tick, bare_ground, [])
    for i, door in doors {
      if crowd.citizens[i].last_door == door { continue }
      expect crowd.citizens[i].last_door.squared_distance(door) >= 24 * 24
      arrivals += 1
    }
  }

  expect arrivals > population and crowd.errands == arrivals
  expect crowd.lifted == 0 and crowd.waiting_count() == 0
}

test "a wall across town leaves people stuck, and they know as soon as it's gone" {
  var split = bare_ground
  split.close(List.filled_by(rows, y => Stone { x: 23, y }))
  var crowd = crowd_after(100, split)
  expect crowd.waiting_count() > population / 2

  crowd.replan(bare_ground)
  expect crowd.waiting_count() == 0
}

test "someone who's touched is lifted once, and is home again six seconds later" {
  var crowd = crowd_after(30, bare_ground)
  walk = crowd.citizens[0].walk() else panic("the first citizen leaves at once")
  crowd.advance(31, bare_ground, [walk.stone])
  expect crowd.lifted == 1 and crowd.citizens[0].doing is :lifted(_, 31)

  for tick in 32..=102 { crowd.advance(tick, bare_ground, []) }
  expect crowd.citizens[0].doing is :lifted(_, _)
  crowd.advance(103, bare_ground, [])
  expect crowd.citizens[0].doing is :indoors(_) and crowd.lifted == 1
}

test "nobody steps out onto a doorstep that's closed" {
  var ground = bare_ground
  ground.close([houses[0].doorstep])
  expect crowd_after(60, ground).citizens[0].doing is :indoors(_)
}

test "someone who comes up to an outline feels it for three seconds, and then walks on" {
  var crowd = crowd_after(30, bare_ground)
  walk = crowd.citizens[0].walk() else panic("the first citizen leaves at once")
  beside = Stone { x: walk.stone.x - 1, y: walk.stone.y - 1 }
  for tick in 31..=66 { crowd.advance(tick, bare_ground, [beside]) }
  expect crowd.citizens[0].walk()?.position() == walk.position()

  crowd.advance(67, bare_ground, [beside])
  expect crowd.citizens[0].walk()?.position() != walk.position()
}

test "every house has another that's far enough for an errand, and errands end at doors" {
  var citizen = Citizen {
    last_door: each(houses).doorstep,
    doing: :indoors(0),
    whims: random.new(1),
  }

  citizen.go_out(bare_ground)
  walk = citizen.walk() else panic("they've just gone out")
  expect houses.any(house => house.doorstep == walk.goal) and walk.route is not none
}

test "someone who has felt an outline passes any other for six seconds, and then stops again" {
  var crowd = crowd_after(30, bare_ground), stops = List<Int>()
  for tick in 31..=140 {
    walk = crowd.citizens[0].walk() else panic("the first citizen's errand is a long one")
    crowd.advance(tick, bare_ground, [Stone { x: walk.stone.x, y: walk.stone.y - 1 }])
    if crowd.citizens[0].walk()?.position() == walk.position() { stops.push(tick) }
  }

  expect stops == List.filled_by(36, i => 31 + i) + [139, 140]
}

test "a door is cut off, or free, before those who are bound for it have noticed" {
  var crowd = crowd_after(2, bare_ground), ground = bare_ground
  walk = crowd.citizens[0].walk() else panic("the first citizen leaves at once")
  ground.close([walk.goal])
  expect crowd.waiting_count() == 0 and crowd.cut_off(ground).doors.keys() == [walk.goal]

  for tick in 3..=12 { crowd.advance(tick, ground, []) }
  expect crowd.waiting_count() > 0 and crowd.cut_off(bare_ground).doors.is_empty()
}
