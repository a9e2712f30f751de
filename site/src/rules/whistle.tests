import ./day { Day }
import ./fixtures { at, day_with, run_until, walk_of }
import ./geometry { point }
import ./rope { rope }
import ./visitor { Visitor }
import ./walk { Walk }

fn from(x: Int, y: Int) -> Walk { Walk(at(x, y), at(42, 9)) }

test "it's heard at exactly five stones, even across a rope, and the rest go on as they would have" {
  var day = day_with(walks: [from(23, 16), from(25, 12), from(24, 16), from(25, 13)])
  expect day.lay(rope(22, 10, 22, 14)) == :laid
  var quiet = copy day
  expect day.blow(at(20, 12)) == :blown
  expect [0, 1, 2, 3].map(i => walk_of(day, i).call == at(20, 12)) == [true, true, false, false]
  expect [0, 1].all(i => walk_of(day, i).stones_ahead().last() == at(20, 12))
  for _ in 0..200 {
    day.advance()
    quiet.advance()
    for i in 2..32 {
      expect day.crowd.citizens[i].doing == quiet.crowd.citizens[i].doing
    }
  }
}

test "nobody indoors hears it" {
  var day = Day(:monday, 1), quiet = Day(:monday, 1)
  expect day.blow(at(9, 6)) == :blown
  run_until(edit day, 30)
  run_until(edit quiet, 30)
  expect walk_of(day, 0) == walk_of(quiet, 0)
}

test "they come to its stone, round any rope, and go on with no errand counted" {
  (is_roped, ticks) = each((false, 20), (true, 44))
  var day = day_with(walks: [from(24, 12)])
  if is_roped { _ = day.lay(rope(22, 10, 22, 14)) }
  expect day.blow(at(20, 12)) == :blown
  run_until(edit day, ticks)
  expect walk_of(day, 0).position() == point(20.0, 12.0) and day.crowd.errands == 0
  expect walk_of(day, 0).stones_ahead().last() == at(42, 9)
}

test "if ropes shut its stone in, before the blow or after, they carry on at once" {
  var day = day_with(walks: [from(24, 12)])
  is_blown_first = each(true, false)
  if is_blown_first { expect day.blow(at(20, 12)) == :blown }
  for y in [11, 13] { _ = day.lay(rope(19, y, 21, y)) }
  for x in [19, 21] { _ = day.lay(rope(x, 11, x, 13)) }
  if not is_blown_first { expect day.blow(at(20, 12)) == :blown }
  expect walk_of(day, 0).stones_ahead().last() == at(42, 9) and day.cut_off().doors.is_empty()
  day.advance()
  expect walk_of(day, 0).position().x > 24.0
}

test "a door's mark goes by the errand, whoever has been called" {
  var day = day_with(walks: [from(24, 12)])
  _ = day.lay(rope(42, 8, 42, 10))
  expect day.blow(at(20, 12)) == :blown
  expect walk_of(day, 0).call == at(20, 12) and day.cut_off().doors.keys() == [at(42, 9)]
}

// The sphere is near its widest, and its northern edge runs along row 11 from column 21 to 26.
fn feeling_for_a_second() -> Day {
  var day = day_with([Visitor.in_square(:sphere, :market, 15.6, 0.0, -140)], walks: [from(25, 10)])
  run_until(edit day, 12)
  expect walk_of(day, 0).position() == point(25.0, 10.0)
  expect day.crowd.citizens[0].curiosity.is_feeling(day.tick)
  day
}

test "someone who's feeling an outline moves at the next tick, and passes along it" {
  var day = feeling_for_a_second()
  expect day.blow(at(21, 10)) == :blown
  expect not day.crowd.citizens[0].curiosity.is_feeling(day.tick)
  for tick in 1..=20 {
    day.advance()
    expect walk_of(day, 0).position().x.is_near(25.0 - F64(tick) / 5.0, 1e-9)
  }

  // That counted as having felt, so they don't stop on their way back along it either.
  run_until(edit day, day.tick + 25)
  expect walk_of(day, 0).stone.x == 26
}

test "someone who's called stops to feel nothing on the way, but may once they're there" {
  var day = day_with([Visitor.in_square(:sphere, :market, 15.6, 0.0, -140)], walks: [from(26, 10)])
  expect day.blow(at(22, 10)) == :blown
  run_until(edit day, 20)
  expect walk_of(day, 0).position() == point(22.0, 10.0)
  day.advance()
  expect day.crowd.citizens[0].curiosity.is_feeling(day.tick)
}

test "someone who's lifted on the way has forgotten the call when they next come out" {
  // The toadstool's cap bursts out a moment after the whistle.
  var day =
    day_with([Visitor.in_square(:toadstool, :market, 15.0, 0.0, -150)], walks: [from(23, 13)])
  run_until(edit day, 12)
  expect day.crowd.citizens[0].curiosity.is_feeling(day.tick)
  expect day.blow(at(23, 8)) == :blown
  while day.crowd.lifted == 0 {
    expect walk_of(day, 0).call == at(23, 8)
    day.advance()
  }

  run_until(edit day, day.tick + 48)
  expect not day.crowd.citizens[0].hears(at(23, 8)) and day.blow(at(23, 8)) == :blown
  run_until(edit day, day.tick + 36)
  walk = walk_of(day, 0)
  expect walk.stone == at(7, 5) and walk.call is none and walk.stones_ahead().last() == walk.goal
}

test "on a doorstep it's one errand for whoever is bound there, and none for anyone else" {
  var day = day_with(walks: [Walk(at(10, 5), at(7, 5)), Walk(at(7, 9), at(42, 23))])
  expect day.blow(at(7, 5)) == :blown
  run_until(edit day, 15)
  expect day.crowd.errands == 1 and day.crowd.citizens[0].doing is :indoors(_)
  run_until(edit day, day.tick + 5)
  expect day.crowd.errands == 1 and walk_of(day, 1).position() == point(7.0, 5.0)
  expect walk_of(day, 1).stones_ahead().last() == at(42, 23)
}

test "a closed stone is refused with the reason, at no cost" {
  var day = day_with([Visitor.in_square(:sphere, :market, 15.6, 0.0, -140)], walks: [from(24, 8)])
  _ = day.lay(rope(26, 6, 26, 9))
  expect day.blow(at(17, 9)) == :refused(:tree) and day.blow(at(20, 2)) == :refused(:house)
  expect day.blow(at(26, 7)) == :refused(:rope) and day.blow(at(23, 12)) == :refused(:outline)
  expect walk_of(day, 0).call is none and day.blow(at(22, 7)) == :blown
}

test "after a blow, heard or not, the next has to wait four seconds, and replaces it" {
  var day = day_with(walks: [from(24, 12)])
  _ = day.lay(rope(22, 6, 22, 18))
  expect day.blow(each(at(20, 12), at(8, 24))) == :blown
  run_until(edit day, 47)
  expect day.ticks_to_breathe() == 1 and day.blow(at(24, 20)) == :too_soon
  day.advance()
  later = at(walk_of(day, 0).stone.x + 2, walk_of(day, 0).stone.y)
  expect day.blow(later) == :blown and walk_of(day, 0).stones_ahead().last() == later
}

test "the town without a warden hears none" {
  set_time_limit(2m)
  var day = Day(:monday, 1), quiet = Day(:monday, 1)
  while not day.is_over() {
    _ = day.blow(at(23, 8))
    day.advance()
    quiet.advance()
    expect day.unwarded.errands == quiet.crowd.errands and day.unwarded.lifted == quiet.crowd.lifted
    for i, citizen in quiet.crowd.citizens {
      expect day.unwarded.citizens[i].doing == citizen.doing
    }
  }

  expect day.blows.size == 17 and day.crowd.errands != quiet.crowd.errands
}
