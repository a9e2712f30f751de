import test_tabs { BrowserTab, css, role, wait }
import ../helpers { begin_monday, color_at, text_of }

with test_tabs

// A test's random numbers are always the same. On its Monday a cone comes down in the market at 4
// seconds, at about (23.5, 16.2), and grows by 0.208 stones a second to a radius of 5.2.
fn watch_the_cone() -> BrowserTab {
  tab = begin_monday()
  wait(5s)
  tab
}

fn choice(name: Str) -> Text { css(".market button", text: name) }

fn redness(tab: BrowserTab, x: F64, y: F64) -> Int {
  color = color_at(tab, x, y)
  color.r - color.g
}

test "a card wakes when its visitor arrives" {
  tab = begin_monday()
  expect tab.count(css(".quiet")) == 3
  wait(5500ms)
  expect tab.count(css(".quiet")) == 2
  expect text_of(tab, ".market .leaves") == "gone in 24 s"
  expect text_of(tab, ".market button") == "Finger | Sphere | Cone | Ring"
}

test "the right name shows how far the visitor will spread, and no further" {
  tab = watch_the_cone()
  tab.click("Pause")
  (inside, outside) = (redness(tab, 26.0, 20.0), redness(tab, 26.0, 22.0))
  tab.click(choice("Cone"))
  expect text_of(tab, ".market h3") == "Cone" and tab.count(css(".market button")) == 0
  expect redness(tab, 26.0, 20.0) > inside + 12
  expect redness(tab, 26.0, 22.0) == outside
}

test "a wrong name shows nothing, and its four seconds can't be waited out in a pause" {
  tab = watch_the_cone()
  tab.click("Pause")
  before = redness(tab, 26.0, 20.0)
  tab.click(choice("Sphere"))
  wait(5s)
  expect text_of(tab, ".market .caption") == "Not a sphere. Try again in 4 s."
  expect tab.is_disabled(choice("Cone")) and redness(tab, 26.0, 20.0) == before

  tab.click("Pause")
  wait(4250ms)
  expect tab.is_enabled(choice("Cone")) and tab.is_disabled(choice("Sphere"))
}

test "the outline on the board and in the sketch is as wide as the cone is there" {
  set_time_limit(2m)
  tab = watch_the_cone()
  wait(14s)
  tab.click("Pause")

  // It's 15 seconds in, so its radius is 3.1.
  expect redness(tab, 23.5 + 2.8, 16.2) > 90 and redness(tab, 23.5 + 3.4, 16.2) < 60

  sketch = css(".market .sketch")
  scale = tab.bounding_box(sketch).width / 13.0
  expect tab.color_at(sketch, (6.5 + 2.8) * scale, 6.5 * scale).a == 255
  expect tab.color_at(sketch, (6.5 + 3.6) * scale, 6.5 * scale).a == 0
}

test "a circle is round in the sketch on a laptop's sharp screen" {
  set_time_limit(2m)
  tab = begin_monday()
  tab.resize(1440, 900, pixel_ratio: 2.0)
  tab.click("Hurry")
  wait(3s)
  tab.click("Pause")

  // The cone is five seconds in, so its radius is 1.
  sketch = css(".market .sketch")
  scale = tab.bounding_box(sketch).width / 13.0
  for (dx, dy) in [(1.0, 0.0), (0.0, 1.0), (-1.0, 0.0), (0.0, -1.0)] {
    opacities = [0.7, 1.5].map(out => {
      tab.color_at(sketch, (6.5 + dx * out) * scale, (6.5 + dy * out) * scale).a
    })

    expect opacities == [255, 0]
  }
}

test "Finger's clue leaves the slice and the other choices in sight" {
  set_time_limit(2m)
  tab = begin_monday()
  tab.resize(1280, 800)
  wait(6s)
  tab.click("Pause")
  tab.hover(choice("Finger"))
  wait(1s)
  expect tab.texts(role(:tooltip))
    == ["A small circle that soon stops growing, and creeps sideways."]

  clue = tab.bounding_box(role(:tooltip))
  expect tab.bounding_boxes(css(".sketch, .choices button")).count(box => box.overlaps(clue)) == 0
}
