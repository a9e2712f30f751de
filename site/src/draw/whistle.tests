import test_tabs { BrowserTab, TestColor, wait }
import ../helpers {
  begin_monday, blue, click_at, color_at, monday_as_drawn, open_on_phone, paused_day, point_at,
  replay_at, tick_of, wait_for_dusk,
}
import ../rules/geometry { Point, point, point3, polygon }

with test_tabs

fn is_bluish(color: TestColor) -> Bool { color.b > color.r }

test "a raised whistle shows just the stones in earshot, round the pointer or the cursor" {
  set_time_limit(2m)
  tab = paused_day()
  expect not is_bluish(color_at(tab, 23.0, 16.0))
  tab.press("w")
  if each(true, false) {
    point_at(tab, 20.0, 12.0)
  } else {
    for key in ["shift+left", "shift+up"] { tab.press(key) }
  }

  places = [(23.0, 16.0), (25.0, 12.0), (24.0, 16.0), (25.0, 13.0)]
  expect places.map(((x, y)) => is_bluish(color_at(tab, x, y))) == [true, true, false, false]
  tab.press("escape")
  expect not is_bluish(color_at(tab, 23.0, 16.0))
}

// Whether blue goes most of the way round this place, at this distance from it.
fn is_circled(tab: BrowserTab, place: Point, radius: F64) -> Bool {
  polygon(place, radius, 5).count(p => color_at(tab, p.x, p.y) == blue) >= 3
}

test "those who would hear are ringed, and in a pause they look called as soon as it's blown" {
  set_time_limit(4m)
  tab = begin_monday()
  tab.resize(1280, 800)
  wait(2s)
  tab.click("Pause")
  (day, places) = monday_as_drawn(tab)

  tab.press("w")
  point_at(tab, 12.0, 9.0)
  hearers = day.crowd.citizens.map(citizen => citizen.hears(Stone { x: 12, y: 9 }))
  expect hearers.has(true)
  for i, place in places {
    expect is_circled(tab, place else continue, 1.1) == hearers[i]
  }

  click_at(tab, 12.0, 9.0)
  for i, place in places {
    expect is_circled(tab, place else continue, 0.72) == hearers[i]
  }
}

fn is_pink(color: TestColor) -> Bool { color.r > 200 and color.g < 90 and color.b > 100 }

fn is_deep_blue(color: TestColor) -> Bool { color.b - color.r > 90 }

test "in a knot of walkers, the whistle's stone is plain, and so is who would hear" {
  set_time_limit(4m)
  (width, height) = each((1280, 800), (360, 740))
  tab = open_on_phone(width, height)
  tab.click("Begin Monday")
  while tick_of(tab) < 120 { wait(250ms) }
  for key in ["p", "w"] { tab.press(key) }
  point_at(tab, 25.0, 13.0)

  (day, drawn) = monday_as_drawn(tab)
  aim = point(25.0, 13.0)
  var places = List<Point>()
  for i, citizen in day.crowd.citizens {
    if citizen.hears(Stone { x: 25, y: 13 }) { places.push(drawn[i] else continue) }
  }

  expect places.count(place => (place - aim).length() < 3.0) >= 6
  expect places.any(place => (place - aim).length() < 0.5)

  for p in polygon(aim, 0.5, 4) { expect is_pink(color_at(tab, p.x, p.y)) }
  expect polygon(aim, 2.8, 4).count(p => is_pink(color_at(tab, p.x, p.y))) >= 3

  // Each has a part of the line that goes round them all.
  for place in places {
    expect polygon(place, 1.1, 16).any(p => is_deep_blue(color_at(tab, p.x, p.y)))
  }
}

test "the replay shows each blow, where and when it was" {
  set_time_limit(3m)
  tab = begin_monday()
  blows = [(12.0, 22.0), (36.0, 22.0)].map(((x, y)) => {
    wait(5s)
    tab.press("w")
    click_at(tab, x, y)
    (tick_of(tab), x, y)
  })

  wait_for_dusk(tab)
  wait(3s)
  for (tick, x, y) in blows {
    colors = [-3, 0, 30].map(later => replay_at(tab, tick + later).color_at(point3(x, y, 0.0)))
    expect colors.map(color => color == blue) == [false, true, false]
  }
}
