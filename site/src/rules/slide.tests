import ./day { Day }
import ./fixtures { at, day_with, walk_of }
import ./geometry { point }
import ./rope { rope }
import ./walk { Walk }

// What comes of sliding the first of these ropes, and where they all are then.
fn slide_first(ropes: [Rope], dx: Int, dy: Int) -> (Sliding, List<Rope>) {
  var day = day_with(ropes: ropes)
  outcome = day.slide(Slide { rope: ropes[0], dx, dy })
  expect day.ropes.spare == 8 - ropes.size
  (outcome, day.ropes.laid)
}

test "both posts move by the same columns and rows" {
  expect slide_first([rope(20, 10, 28, 10)], 2, 3) == (:slid, [rope(22, 13, 30, 13)])
  expect slide_first([rope(2, 12, 10, 12)], -2, 0) == (:slid, [rope(0, 12, 8, 12)])
}

test "a pen's sides follow its top with no rope to spare, and the other five stay" {
  others = List.filled_by(5, i => rope(4, 8 + 3 * i, 12, 8 + 3 * i))
  pen = [rope(20, 10, 27, 10), rope(20, 18, 20, 10), rope(27, 10, 27, 18)].list()
  moved = [rope(21, 8, 28, 8), rope(20, 18, 21, 8), rope(28, 8, 27, 18)].list()
  expect slide_first(pen + others, 1, -2) == (:slid, moved + others)
}

test "a rope that only touches or crosses stays where it is" {
  other = each(rope(24, 16, 24, 10), rope(24, 16, 24, 6), rope(28, 6, 28, 16))
  expect slide_first([rope(20, 10, 28, 10), other], 0, -3) == (:slid, [rope(20, 7, 28, 7), other])
}

test "a post that lands where the other one was takes only its own ropes there" {
  expect slide_first([rope(20, 10, 24, 10), rope(20, 10, 20, 14), rope(24, 14, 24, 10)], 4, 0)
    == (:slid, [rope(24, 10, 28, 10), rope(24, 10, 20, 14), rope(24, 14, 28, 10)])
}

test "a tied rope stretches to exactly 12 stones" {
  expect slide_first([rope(20, 10, 28, 10), rope(20, 10, 20, 18)], 0, -4)
    == (:slid, [rope(20, 6, 28, 6), rope(20, 6, 20, 18)])
}

test "a slide that can't be made is refused with the reason, and no rope moves" {
  (other, dx, dy, snag) = each(
    (rope(30, 4, 30, 8), -3, 0, Snag.out_of_town),
    (rope(30, 4, 30, 8), 38, 0, Snag.out_of_town),
    (rope(2, 12, 2, 20), 0, -13, Snag.out_of_town),
    (rope(2, 12, 2, 20), 1, -4, Snag.too_long),
    (rope(2, 12, 2, 20), 0, 8, Snag.ends_meet),
    (rope(10, 15, 2, 15), 0, 3, Snag.doubled),
    (rope(2, 12, 10, 15), 0, 3, Snag.doubled),
  )

  ropes = [other, rope(2, 12, 10, 12)].list()
  var day = day_with(ropes: ropes)
  expect day.slide(Slide { rope: ropes[1], dx, dy }) == :refused(snag) and day.ropes.laid == ropes
}

test "nothing comes of a slide by no stones, or of a rope that isn't out" {
  var day = day_with(ropes: [rope(20, 10, 28, 10)])
  expect day.slide(Slide { rope: rope(20, 10, 28, 10) }) == :unmoved
  expect day.slide(Slide { rope: rope(20, 10, 20, 14), dx: 1 }) == :unmoved
  expect day.ropes.laid == [rope(20, 10, 28, 10)]
}

test "someone who's called has the short way at once, and is still called" {
  var day = day_with(ropes: [rope(22, 10, 22, 14)], walks: [Walk(at(24, 12), at(42, 9))])
  expect day.blow(at(20, 12)) == :blown
  expect walk_of(day, 0).route?.sum(step => step.length) == 44
  expect day.slide(Slide { rope: rope(22, 10, 22, 14), dy: 5 }) == :slid

  walk = walk_of(day, 0)
  expect walk.stones_ahead() == [at(23, 12), at(22, 12), at(21, 12), at(20, 12)]
  expect walk.call == at(20, 12) and walk.goal == at(42, 9) and walk.position() == point(24.0, 12.0)
}

test "a door is cut off and freed as a rope slides on and off its step" {
  var day = day_with(ropes: [rope(40, 7, 40, 11)], walks: [Walk(at(24, 12), at(42, 9))])
  expect day.slide(Slide { rope: day.ropes.laid[0], dx: 2 }) == :slid
  expect day.cut_off().doors.keys() == [at(42, 9)]
  expect day.slide(Slide { rope: day.ropes.laid[0], dy: 4 }) == :slid
  expect day.cut_off().doors.is_empty()
}

test "slides that are refused or go nowhere don't even make anyone think again" {
  set_time_limit(2m)
  var day = Day(:monday, 1)
  expect day.lay(rope(23, 9, 23, 21)) == :laid
  var untouched = copy day
  for _ in 0..200 {
    expect day.slide(Slide { rope: rope(23, 9, 23, 21), dy: -10 }) == :refused(:out_of_town)
    expect day.slide(Slide { rope: rope(23, 9, 23, 21) }) == :unmoved
    for i, citizen in day.crowd.citizens {
      expect citizen.doing == untouched.crowd.citizens[i].doing
    }

    day.advance()
    untouched.advance()
  }
}
