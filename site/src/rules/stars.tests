import ./fixtures { day_with_totals, doings, run_until }
import ./rope { rope }
import ./visit { Visit }
import ./visitor { Visitor }
import ./week { Weekday }

test "a warden who does nothing earns nothing" {
  set_time_limit(2m)
  var day = Day(:monday, 1)
  run_until(edit day, Weekday.monday.ticks())
  expect day.crowd.lifted > 0 and doings(day.crowd) == doings(day.unwarded)
  expect stars_earned(day) == 0

  day.advance()
  expect day.tick == 65 * 12
}

test "a warden who stops the town earns nothing" {
  set_time_limit(3m)
  var day = Day(:monday, 1)
  for (from, to) in [(0, 11), (12, 21), (22, 31)] {
    expect day.lay(rope(23, from, 23, to)) == :laid
  }

  run_until(edit day, Weekday.monday.ticks())
  expect 2 * day.crowd.lifted <= day.unwarded.lifted
  expect stars_earned(day) == 0
}

fn stars_for(errands: Size, errands_without: Size, lifted: Size, lifted_without: Size) -> Size {
  stars_earned(day_with_totals(errands, errands_without, lifted, lifted_without))
}

test "one more errand earns a star, and a tie doesn't" {
  expect [89, 90, 91].map(errands => stars_for(errands, 90, 16, 16)) == [0, 0, 1]
}

test "exactly half as many lifted earns a star, and one more doesn't" {
  expect [7, 8, 9].map(lifted => stars_for(90, 90, lifted, 16)) == [1, 1, 0]
  expect [7, 8, 9].map(lifted => stars_for(90, 90, lifted, 15)) == [1, 0, 0]
  expect [0, 1].map(lifted => stars_for(90, 90, lifted, 1)) == [1, 0]
  expect [0, 1].map(lifted => stars_for(90, 90, lifted, 0)) == [1, 0]
  expect stars_for(91, 90, 8, 16) == 2
}

test "the star for safety needs three quarters of the errands too, with nothing rounded" {
  expect meets(day_with_totals(70, 93, 8, 16), :safety)
  expect not meets(day_with_totals(69, 93, 0, 16), :safety)
  expect not meets(day_with_totals(120, 93, 9, 16), :safety)
  expect meets(day_with_totals(75, 100, 0, 0), :safety)
  expect not meets(day_with_totals(74, 100, 0, 0), :safety)
  expect meets(day_with_totals(0, 0, 0, 0), :safety)
}

test "the star for naming needs every visitor, and a second try loses it" {
  var day = Day.with_visits(:monday, 1, [
    Visit(Visitor.in_square(:cube, :west, 15.0, 0.0, 0), [:ring]),
    Visit(Visitor.in_square(:cone, :east, 15.0, 0.0, 0), [:ring]),
  ])

  expect day.name(:coral, :cube) == :right and not meets(day, :naming)
  var slipped = copy day
  expect day.name(:teal, :cone) == :right and meets(day, :naming)

  expect slipped.name(:teal, :ring) == :wrong
  run_until(edit slipped, 48)
  expect slipped.name(:teal, :cone) == :right and not meets(slipped, :naming)
}
