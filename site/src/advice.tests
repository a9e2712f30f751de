import test_tabs { css, wait }
import ./helpers { begin_monday, click_at, drag, open_page, text_of }
import ./rules/fixtures { run_until }
import ./rules/rope { rope }

fn line_for(day: Day) -> Text { advise(day, day.cut_off(), true, false) }

test "a wall that's laid in a pause counts all whom it cuts off, until it's opened" {
  var day = Day(:monday, 1)
  run_until(edit day, 42)
  for (from, to) in [(0, 11), (11, 21), (21, 31)] { _ = day.lay(rope(23, from, 23, to)) }
  expect day.crowd.citizens.count(citizen => citizen.walk() is not none) == 22
  expect day.cut_off().doors.size == 11
  expect line_for(day) == "16 citizens have no way through."

  day.reclaim(rope(23, 11, 23, 21))
  expect day.cut_off().doors.is_empty() and line_for(day).starts_with("Time has stopped.")
}

test "someone whose way opens while they feel an outline isn't counted" {
  set_time_limit(3m)
  var day = Day(:saturday, 13)
  run_until(edit day, 519)
  while day.tick < 554 {
    day.advance()
    expect day.cut_off().doors.is_empty() and line_for(day).starts_with("Time has stopped.")
  }
}

test "the advice follows the rope, and the streets emptying" with test_tabs {
  set_time_limit(3m)
  tab = begin_monday()
  wait(5s)
  expect text_of(tab, "#advice").starts_with("Drag to lay rope")
  drag(tab, 18.0, 10.0, 29.0, 10.0)
  expect text_of(tab, "#advice").starts_with("Leave one side of a fence open")

  // The last visitor leaves at 63 seconds.
  tab.click("Hurry")
  wait(19500ms)
  expect text_of(tab, "#advice").ends_with("only makes walks longer.")
}

test "Tuesday begins with its new solids, and a notice fades even in a pause" with test_tabs {
  set_time_limit(2m)
  tab = open_page()
  tab.click(css("#tuesday"))
  expect text_of(tab, "#advice") == "New today: cube, fork. The field guide shows their slices."
  tab.click("Pause")
  click_at(tab, 10.0, 20.0)
  wait(3s)
  expect text_of(tab, "#advice") == "Drag to lay a rope, or click one to take it back."
  wait(2s)
  expect text_of(tab, "#advice")
    == "Time has stopped. You can still rope, whistle and name visitors."
}
