import test_tabs { BrowserTab, css, wait }
import ../helpers {
  begin_monday, dawn_of, drag, open_page, overlook, paused_day, point_at, replay_at, spare, text_of,
  wait_for_dusk,
}
import ../rules/fixtures { day_with_totals }
import ../rules/geometry { Point3, point, point3 }

with test_tabs

// How solid the picture is at a point, which is given in shares of its width and height.
fn opacity_at(tab: BrowserTab, x: F64, y: F64) -> Int {
  box = tab.bounding_box(overlook)
  tab.color_at(overlook, box.width * x, box.height * y).a
}

// This point is on the dome of a sphere that's half through, and well clear of its slice.
fn is_teal_above_west_green(tab: BrowserTab) -> Bool {
  wait(250ms)
  box = tab.bounding_box(overlook)
  color = tab.color_at(overlook, box.width * 0.3, box.height * 0.515)
  color.g - color.r > 50
}

test "at dusk the view tilts up, and the day can be replayed and looked at from any side" {
  set_time_limit(3m)
  tab = begin_monday()
  wait_for_dusk(tab)
  expect text_of(tab, ".aims small")
    .starts_with("93 with you, and 93 without. | 16 with you, and 16 without.")
  expect opacity_at(tab, 0.5, 0.8) == 255
  wait(3s)
  expect opacity_at(tab, 0.5, 0.8) == 0

  // The sphere came at 20 seconds, so it's half through at 32.5, which is tick 390.
  tab.click(css(".gallery button", showing: "Sphere"))
  wait(1s)
  expect tab.value("Time of day") == "390" and text_of(tab, ".passing b") == "Sphere"
  expect is_teal_above_west_green(tab)
  tab.type("Time of day", "700")
  expect not is_teal_above_west_green(tab)
  tab.type("Time of day", "300")
  expect text_of(tab, ".passing b") == "Cone | Sphere"
  tab.click("Play")
  wait(1s)
  expect tab.value("Time of day") == "324"

  tab.point_at(overlook, 400.0, 200.0)
  tab.pointer_down()
  tab.point_at(overlook, 400.0, 400.0)
  tab.pointer_up()
  wait(250ms)
  expect opacity_at(tab, 0.5, 0.8) == 255
}

test "the report says what the warden did, and the next day starts afresh" {
  set_time_limit(3m)
  tab = begin_monday()
  drag(tab, 18.0, 22.0, 18.0, 10.0)
  drag(tab, 18.0, 10.0, 29.0, 10.0)
  drag(tab, 29.0, 10.0, 29.0, 22.0)
  wait(5s)
  tab.click("Cone")
  wait(16s)
  tab.click(css(".teal button", text: "Ring"))
  wait_for_dusk(tab)
  expect text_of(tab, ".gallery b") == "Cone | Sphere | Finger"
  expect text_of(tab, ".gallery small") == "Named | You said ring | Not named"
  expect tab.texts(css(".aims small")) == [
    "98 with you, and 93 without.",
    "6 with you, and 16 without.",
    "1 of 3 named at the first try.",
  ]
  expect text_of(tab, ".aims .met b") == "Get more errands run | Halve the number lifted away"

  tab.click("On to Tuesday")
  expect text_of(tab, "#clock dt") == "Tuesday" and spare(tab) == "8 of 8 ropes"
  expect text_of(tab, ".tally b") == "1:09 | 0 | 0"
}

test "a stopped town earns no star, and the report says how many errands safety needed" {
  set_time_limit(3m)
  tab = paused_day()
  for (from, to) in [(0.0, 11.0), (12.0, 21.0), (22.0, 31.0)] { drag(tab, 23.0, from, 23.0, to) }
  expect spare(tab) == "5 of 8 ropes" and tab.count(css("#safety.met")) == 1

  tab.click("Pause")
  wait(30s)
  expect text_of(tab, "#safety b") == "0" and tab.count(css("#safety.met")) == 0

  wait_for_dusk(tab)
  expect tab.count(css(".star.earned")) == 0
  expect tab.texts(css(".aims small")) == [
    "2 with you, and 93 without.",
    "0 with you, and 16 without. But too few errands were run: this star needed 70.",
    "0 of 3 named at the first try.",
  ]
  tab.click("The week")
  expect tab.attribute(css("#monday .stars"), "aria-label") == "0 of 3 stars"
}

test "the report blames the errands just when there were too few" {
  expect outcome(day_with_totals(70, 93, 8, 16), :safety) == "8 with you, and 16 without."
  expect outcome(day_with_totals(120, 93, 9, 16), :safety) == "9 with you, and 16 without."
  expect outcome(day_with_totals(70, 93, 9, 16), :safety) == "9 with you, and 16 without."
  expect outcome(day_with_totals(69, 93, 0, 16), :safety)
    == "0 with you, and 16 without. But too few errands were run: this star needed 70."
  expect outcome(day_with_totals(74, 100, 0, 0), :safety)
    == "0 with you, and 0 without. But too few errands were run: this star needed 75."
  expect outcome(day_with_totals(69, 93, 9, 16), :safety)
    == "9 with you, and 16 without. "
      + "That's more than half, and too few errands were run: this star also needed 70."
}

test "a rope that's in hand at dusk isn't laid the next morning" {
  set_time_limit(3m)
  tab = begin_monday()
  tab.click("Hurry")
  point_at(tab, 20.0, 12.0)
  tab.pointer_down()
  point_at(tab, 26.0, 12.0)
  wait(23s)
  tab.pointer_up()
  tab.click("Try again")
  point_at(tab, 26.0, 14.0)
  tab.press_in("The town", "enter")
  expect spare(tab) == "8 of 8 ropes"
}

test "the tally compares the two towns, and the replay has each rope only while it was out" {
  set_time_limit(3m)
  tab = begin_monday()
  drag(tab, 18.0, 22.0, 18.0, 10.0)
  drag(tab, 18.0, 10.0, 29.0, 10.0)
  drag(tab, 29.0, 10.0, 29.0, 22.0)
  tab.click("Hurry")
  wait(21250ms)

  // A second or so is left, in which these rise to the 98 and 93 that the report gives.
  expect text_of(tab, "#safety dd") == "6 vs 16 without you"
  expect text_of(tab, "#errands dd") == "95 vs 92 without you"
  tab.click("Reclaim all")
  wait(4s)
  expect [700, 780].map(tick => replay_at(tab, tick).has_rope_at(23.5, 10.0)) == [true, false]

  // Every reading of the replay goes by the page's own camera, so this place is checked without it.
  (pixel, box) = (replay_at(tab, 700).pixel_of(point3(23.5, 10.0, 0.0)), tab.bounding_box(overlook))
  expect (pixel - point(box.width * 0.4712, box.height * 0.4294)).length() < 0.5
}

test "at dusk a roaming solid travels along its real path" {
  set_time_limit(3m)
  tab = open_page()
  tab.click(css("#tuesday"))
  visitor = dawn_of(tab, :tuesday).visits[0].visitor
  wait_for_dusk(tab)
  wait(3s)

  // Corners all over the part that's above the plane are where its color is. A few are on its rim.
  for age in [30, 150] {
    picture = replay_at(tab, 48 + age)
    share = F64(age) / 300.0
    shift = Point3.of((visitor.track.to - visitor.track.from) * share, -visitor.height * share)
    above = visitor.mesh.corners.map(corner => corner + shift).filter(corner => corner.z > 0.5)
    colors = above.chunks(above.size / 20).map(some_corners => picture.color_at(some_corners[0]))
    expect colors.count(color => color.r - color.g <= 30) <= 2
  }
}

test "Saturday has nine visitors, who may land anywhere, and no day follows it" {
  set_time_limit(3m)
  tab = open_page()
  tab.click(css("#saturday"))
  expect text_of(tab, "#advice") == "The streets are clear. The next visitor may land anywhere."
  wait_for_dusk(tab)
  expect tab.count(css(".gallery button")) == 9
  expect text_of(tab, ".report > p") == "That's the week. Tomorrow is Sunday, and nobody comes."
  expect text_of(tab, ".report footer button") == "Try again"
}
