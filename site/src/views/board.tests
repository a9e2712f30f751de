import test_tabs { BrowserTab, TestColor, becomes_true, css, wait }
import ../helpers {
  TownPicture, begin_monday, blue, click_at, color_at, drag, monday_as_drawn, open_on_phone,
  open_page, paused_day, point_at, red, text_of, town_of,
}
import ../rules/geometry { Point, center_of }
import ../rules/town { houses }

with test_tabs

// The doorsteps of the houses that have a sign, which is red for a stone above and below its bar.
fn marked(tab: BrowserTab) -> List<(Int, Int)> {
  town = town_of(tab)
  signed = houses.filter(house => {
    sign = house.center.mix(center_of(house.doorstep), 0.3)
    [-1.0, 1.0].all(dy => town.color_at(sign + point(0.0, dy)) == red)
  })

  signed.map(house => (Int(house.doorstep.x), Int(house.doorstep.y)))
}

test "a door that's cut off is marked, and the mark comes and goes with the rope in a pause" {
  set_time_limit(3m)
  tab = paused_day(in_tab: if each(true, false) { open_on_phone(360, 740) } else { open_page() })
  drag(tab, 5.0, 5.0, 9.0, 5.0)

  // Nobody is bound there yet.
  expect marked(tab) == []

  tab.click("Hurry")
  tab.click("Pause")
  expect becomes_true(20s, () => text_of(tab, "#advice").ends_with("no way through."))
  expect marked(tab) == [(7, 5)]
  tab.click("Pause")
  expect marked(tab) == [(7, 5)]

  click_at(tab, 7.0, 5.0)
  expect marked(tab) == []
  drag(tab, 5.0, 5.0, 9.0, 5.0)
  expect marked(tab) == [(7, 5)]

  tab.click("The week")
  tab.click("Leave")
  tab.click(css("#tuesday"))
  expect marked(tab) == []
}

test "in a pause, a citizen's ! goes as soon as the rope that stopped them is reclaimed" {
  set_time_limit(2m)
  tab = paused_day()
  for (from, to) in [(0.0, 11.0), (12.0, 21.0), (22.0, 31.0)] { drag(tab, 23.0, from, 23.0, to) }
  tab.click("Pause")

  // The pause may come just on a tick, or between two.
  tab.set_frame_rate(each(4, 5))
  wait(1250ms)
  tab.click("Pause")

  // The first citizen is stuck on their doorstep at (7, 5), and this is the edge of their bubble.
  expect color_at(tab, 7.75, 4.28) == red
  click_at(tab, 23.0, 16.0)
  expect color_at(tab, 7.75, 4.28) != red
  drag(tab, 23.0, 11.0, 23.0, 22.0)
  expect color_at(tab, 7.75, 4.28) == red
}

test "in a pause, the marks stay while a rope is held, and follow as soon as it's let go" {
  set_time_limit(2m)
  tab = begin_monday()
  drag(tab, 4.0, 5.0, 10.0, 5.0)
  tab.click("Hurry")
  expect becomes_true(20s, () => text_of(tab, "#advice").ends_with("no way through."))
  tab.click("Pause")
  point_at(tab, 7.0, 5.0)
  tab.pointer_down()
  point_at(tab, 12.0, 19.0)
  expect marked(tab) == [(7, 5)]
  tab.pointer_up()
  expect marked(tab) == [] and text_of(tab, "#advice").starts_with("Time has stopped.")
}

// The bubble of someone's "!" is red on both sides of it.
fn has_alarm(town: TownPicture, place: Point) -> Bool {
  [0.26, 0.74].all(dx => town.color_at(place + point(dx, -0.72)) == red)
}

test "in a pause, a wall gives a ! to just those whose door is beyond it, and they're counted" {
  set_time_limit(3m)
  tab = begin_monday()
  wait(3750ms)
  tab.click("Pause")
  (day, places) = monday_as_drawn(tab)
  for (from, to) in [(0.0, 11.0), (11.0, 21.0), (21.0, 31.0)] { drag(tab, 23.0, from, 23.0, to) }
  town = town_of(tab)
  var beyond = List<Point>()
  for i, citizen in day.crowd.citizens {
    walk = citizen.walk() else continue
    place = places[i] else center_of(citizen.last_door)
    is_beyond = (walk.stone.x - 23) * (walk.goal.x - 23) < 0
    expect has_alarm(town, place) == is_beyond
    if is_beyond { beyond.push(place) }
  }

  expect beyond.size > 10
  expect text_of(tab, "#advice") == "{beyond.size} citizens have no way through."
  click_at(tab, 23.0, 16.0)
  expect marked(tab) == [] and not beyond.any(place => has_alarm(town, place))
}

test "someone who's cut off has a ! beside their ?, and keeps it when they're called" {
  set_time_limit(3m)
  tab = begin_monday()
  wait(7s)
  tab.click("Pause")
  (day, _) = monday_as_drawn(tab)
  feeler = day.crowd.citizens.first_where(citizen => citizen.curiosity.is_feeling(day.tick))
  walk = feeler?.walk() else panic("someone has come up to the cone by now")
  (door, place) = (center_of(walk.goal), walk.position())
  ink = TestColor { r: 0x35, g: 0x30, b: 0x2e, a: 255 }

  // Until they're cut off, the "?" is where the "!" will be.
  expect town_of(tab).color_at(place + point(0.24, -0.72)) == ink

  drag(tab, door.x - 1.0, door.y, door.x + 1.0, door.y)
  town = town_of(tab)
  expect has_alarm(town, place) and town.color_at(place + point(-0.26, -1.22)) == ink

  tab.press("w")
  click_at(tab, 20.0, 16.0)
  wait(250ms)
  expect has_alarm(town, place) and town.color_at(place + point(-0.72, 0.0)) == blue
}

test "the first citizen is drawn at their door, and walks away from it" {
  tab = begin_monday()
  expect color_at(tab, 7.0, 5.0) == TestColor { r: 0x2f, g: 0x5d, b: 0x9e, a: 255 }
  wait(500ms)
  expect color_at(tab, 7.0, 5.0).r > 180
}
