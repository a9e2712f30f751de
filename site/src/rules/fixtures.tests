// The ground and the days that the rules' tests share.
import ./crowd { Crowd, Doing, crowd_on, crowd_with }
import ./day { Day, with_crowds }
import ./paving { Ground, Stone }
import ./rope { Rope }
import ./visit { Visit }
import ./visitor { Visitor }
import ./walk { Walk }

pub fn at(x: Int, y: Int) -> Stone { Stone { x, y } }

pub fn ground_without(stones: [Stone]) -> Ground {
  var ground = Ground()
  ground.close(stones)
  ground
}

// A day at dawn, with just these visitors and ropes. If any walks are given, the first few citizens
// are on those, and the rest stay at home.
pub fn day_with(visitors: [Visitor] = [], ropes: [Rope] = [], walks: [Walk] = []) -> Day {
  var day = Day.with_visits(:monday, 1, visitors.map(visitor => Visit(visitor, [:sphere, :ring])))
  if not walks.is_empty() { day = with_crowds(day, crowd_on(walks), crowd_on(walks)) }
  for laid in ropes { expect day.lay(laid) == :laid }
  day
}

// Its one visitor was never named.
pub fn day_with_totals(
  errands: Size,
  errands_without: Size,
  lifted: Size,
  lifted_without: Size,
) -> Day {
  day = day_with([Visitor.in_square(:cube, :market, 15.0, 0.0, 10)])
  with_crowds(day, crowd_with(errands, lifted), crowd_with(errands_without, lifted_without))
}

pub fn run_until(edit day: Day, tick: Int) {
  for _ in day.tick..tick { day.advance() }
}

pub fn doings(crowd: Crowd) -> List<Doing> { crowd.citizens.map(citizen => citizen.doing) }

pub fn walk_of(day: Day, number: Size) -> Walk {
  day.crowd.citizens[number].walk() else panic("citizen {number} isn't out of doors")
}
