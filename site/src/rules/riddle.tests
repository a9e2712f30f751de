fn riddle() -> Riddle { Riddle(:cone, [:ring, :finger, :sphere]) }

expect riddle().choices == [:finger, :sphere, :cone, :ring]

test "the right name solves it, once" {
  var asked = riddle()
  expect asked.solution() is none
  expect asked.guess(:cone, 5) == :right
  expect asked.solution() == Solid.cone and asked.was_solved_at_once()
  expect asked.guess(:ring, 6) == :ignored and asked.was_solved_at_once()
}

test "a wrong name is ruled out, and the next has to wait four seconds" {
  var asked = riddle()
  expect asked.guess(:ring, 10) == :wrong
  expect asked.guess(:cone, 57) == :ignored
  expect asked.guess(:ring, 58) == :ignored
  expect asked.guess(:cone, 58) == :right
  expect not asked.was_solved_at_once()
}
