import test_tabs { BoundingBox, BrowserTab, css, role, wait }
import ../helpers {
  begin_monday, color_at, dawn_of, is_in_window, open_on_phone, open_page, paused_day, text_of,
  tick_of, windows,
}
import ../rules/geometry { center_of }
import ../rules/solids { Solid }
import ../rules/week { Weekday }

with test_tabs

// A test's random numbers are always the same. On its Monday a cone comes down in the market at 4
// seconds, at about (23.5, 16.2), and grows by 0.208 stones a second to a radius of 5.2.
fn watch_the_cone() -> BrowserTab {
  tab = begin_monday()
  wait(5s)
  tab
}

fn choice(name: Str) -> Text { css(".coral button", text: name) }

fn redness(tab: BrowserTab, x: F64, y: F64) -> Int {
  color = color_at(tab, x, y)
  color.r - color.g
}

test "a card wakes when its visitor arrives" {
  tab = begin_monday()
  expect tab.count(css(".quiet")) == 3
  wait(5500ms)
  expect tab.count(css(".quiet")) == 2
  expect text_of(tab, ".coral .leaves") == "gone in 24 s"
  expect text_of(tab, ".coral button") == "Finger | Sphere | Cone | Ring"
}

test "the right name shows how far the visitor will spread, and no further" {
  tab = watch_the_cone()
  tab.click("Pause")
  (inside, outside) = (redness(tab, 26.0, 20.0), redness(tab, 26.0, 22.0))
  tab.click(choice("Cone"))
  expect text_of(tab, ".coral h3") == "Cone" and tab.count(css(".coral button")) == 0
  expect redness(tab, 26.0, 20.0) > inside + 12
  expect redness(tab, 26.0, 22.0) == outside
}

test "a wrong name shows nothing, and its four seconds can't be waited out in a pause" {
  tab = watch_the_cone()
  tab.click("Pause")
  before = redness(tab, 26.0, 20.0)
  tab.click(choice("Sphere"))
  wait(5s)
  expect text_of(tab, ".coral .caption") == "Not a sphere. Try again in 4 s."
  expect tab.is_disabled(choice("Cone")) and redness(tab, 26.0, 20.0) == before

  tab.click("Pause")
  wait(4250ms)
  expect tab.is_enabled(choice("Cone")) and tab.is_disabled(choice("Sphere"))
}

test "the outline on the board and in the sketch is as wide as the cone is there" {
  set_time_limit(2m)
  tab = watch_the_cone()
  wait(14s)
  tab.click("Pause")

  // It's 15 seconds in, so its radius is 3.1.
  expect redness(tab, 23.5 + 2.8, 16.2) > 90 and redness(tab, 23.5 + 3.4, 16.2) < 60

  sketch = css(".coral .sketch")
  scale = tab.bounding_box(sketch).width / 13.0
  expect tab.color_at(sketch, (6.5 + 2.8) * scale, 6.5 * scale).a == 255
  expect tab.color_at(sketch, (6.5 + 3.6) * scale, 6.5 * scale).a == 0
}

test "a circle is round in the sketch on a laptop's sharp screen" {
  set_time_limit(2m)
  tab = begin_monday()
  tab.resize(1440, 900, pixel_ratio: 2.0)
  tab.click("Hurry")
  wait(3s)
  tab.click("Pause")

  // The cone is five seconds in, so its radius is 1.
  sketch = css(".coral .sketch")
  scale = tab.bounding_box(sketch).width / 13.0
  for (dx, dy) in [(1.0, 0.0), (0.0, 1.0), (-1.0, 0.0), (0.0, -1.0)] {
    opacities = [0.7, 1.5].map(out => {
      tab.color_at(sketch, (6.5 + dx * out) * scale, (6.5 + dy * out) * scale).a
    })

    expect opacities == [255, 0]
  }
}

test "Finger's clue leaves the slice and the other choices in sight" {
  set_time_limit(2m)
  tab = begin_monday()
  tab.resize(1280, 800)
  wait(6s)
  tab.click("Pause")
  tab.hover(choice("Finger"))
  wait(1s)
  expect tab.texts(role(:tooltip))
    == ["A small circle that soon stops growing, and creeps sideways."]

  clue = tab.bounding_box(role(:tooltip))
  expect tab.bounding_boxes(css(".sketch, .choices button")).count(box => box.overlaps(clue)) == 0
}

// Where the sketches and choices are in the window.
fn sights(tab: BrowserTab) -> List<BoundingBox> {
  tab.bounding_boxes(css(".sketch, .choices button"))
}

// Where they are on the page, however far it has been scrolled.
fn places(tab: BrowserTab, boxes: [BoundingBox]) -> List<BoundingBox> {
  top = tab.bounding_box(css("main")).y
  boxes.map(box => BoundingBox { ..box, y: box.y - top })
}

// Each choice, and its clue on the same card, as targets in the order that Tab comes to them.
fn offered(tab: BrowserTab) -> List<(Text, Text)> {
  Color.all.flat_map(color => {
    tab.texts(css(".{color.name} .choices button")).map(title => {
      solid =
        Solid.all.first_where(solid => solid.title == title) else panic("no solid is a {title}")
      (css(".{color.name} button", text: title), css(".{color.name} .clue", text: solid.clue))
    })
  })
}

type Approach = point | tab | tab_back

// Comes to each choice in turn, in a window of this size, and lists what's wrong with the clues.
fn clue_faults(tab: BrowserTab, width: Int, height: Int, approach: Approach) -> Set<Text> {
  tab.resize(width, height)
  tab.focus("Pause")
  before = places(tab, sights(tab))
  var choices = offered(tab), faults = Set<Text>()
  if approach == :tab_back {
    choices.reverse()
    tab.focus(choices.remove(0).0)
  }

  for (target, clue) in choices {
    match approach {
      :point => tab.hover(target)
      :tab => tab.press("tab")
      :tab_back => tab.press("shift+tab")
    }

    (box, others) = (tab.bounding_box(clue), sights(tab))
    if not is_in_window(box, width, height) or tab.overflows_horizontally(clue) {
      faults.add("cut off")
    }

    if others.any(other => other.overlaps(box)) { faults.add("in the way") }
    if places(tab, others) != before { faults.add("moves the choices") }
  }

  faults
}

test "each choice's clue can be read, by the pointer and then the keys, and hides and moves nothing" {
  set_time_limit(4m)
  (weekday, time, visitors) = each((Weekday.monday, 6s, 1), (Weekday.thursday, 19500ms, 3))
  tab = paused_day(weekday: weekday, at: time)
  expect tab.count(css(".choices")) == visitors
  for (width, height, approach) in [
    (1280, 800, Approach.point),
    (1280, 800, :tab),
    (360, 740, :tab),
  ] {
    expect clue_faults(tab, width, height, approach).keys() == []

    // These windows have room for every choice, so the page mustn't even scroll.
    expect tab.bounding_box(css("main")).y == 0.0
  }
}

test "clues can be read, and hide and move nothing, in a window of any shape" {
  set_time_limit(8m)
  tab = paused_day(weekday: :thursday, at: 19500ms, in_tab: open_on_phone(360, 740))
  expect tab.count(css(".choices")) == 3
  approach = each(Approach.tab, Approach.tab_back)
  var found = List<Text>()
  for (width, height) in windows + [(360, 740)] {
    for fault in clue_faults(tab, width, height, approach) {
      found.push("{fault} at {width}x{height}")
    }
  }

  expect found == []
}

test "the clue follows the pointer or the focus, whichever came last, and goes when both have" {
  set_time_limit(2m)
  tab = watch_the_cone()
  tab.click("Pause")
  tab.hover(choice("Ring"))
  tab.press("tab")
  expect text_of(tab, ".clue") == Solid.finger.clue
  tab.hover(choice("Cone"))
  expect text_of(tab, ".clue") == Solid.cone.clue and text_of(tab, "header .number") == "1"
  tab.hover("Pause")
  expect text_of(tab, ".clue") == Solid.finger.clue
  tab.press("shift+tab")
  expect text_of(tab, ".clue") == "" and text_of(tab, ".coral h2") == "Visitor 1 of 3"
}

test "clues can be read while a wrong name is waited out, and none is left behind by a name" {
  set_time_limit(2m)
  tab = watch_the_cone()
  tab.click(choice("Sphere"))

  // A test can't name a disabled button as the pointer's target. Ring is the last of the four.
  choices = tab.bounding_box(css(".choices"))
  tab.point_at(css(".choices"), choices.width - 20.0, choices.height - 20.0)
  expect text_of(tab, ".clue") == Solid.ring.clue
  expect text_of(tab, ".coral .caption") == "Not a sphere. Try again in 4 s."
  tab.hover("Pause")
  expect text_of(tab, ".clue") == ""

  wait(4250ms)
  tab.click(choice("Cone"))
  expect text_of(tab, ".clue") == "" and text_of(tab, ".coral h3") == "Cone"
}

test "a visitor keeps its card, and no card moves as others come and go" {
  set_time_limit(4m)
  opened = if each(true, false) { open_on_phone(360, 740) } else { open_page() }
  tab = paused_day(weekday: :saturday, in_tab: opened)
  before = tab.bounding_boxes(css(".visitor-card"))
  tab.click("Hurry")
  tab.click("Pause")

  // This looks every six seconds of the day.
  for numbers in ["1--", "123", "123", "123", "-23", "4-3", "456", "456"] {
    wait(2s)
    shown =
      Color.all.map(color => text_of(tab, ".visitor-card.{color.name} .number").pad_end(1, '-'))
    expect shown.join("") == numbers
    expect tab.bounding_boxes(css(".visitor-card")) == before
  }
}

test "a roaming visitor's sketch travels with it, and only its name shows where it's going" {
  set_time_limit(3m)
  tab = paused_day(weekday: :tuesday, at: 12s)
  visitor = dawn_of(tab, :tuesday).visits[0].visitor
  tick = tick_of(tab)

  // These are the corners of the outline, as they would be with the visitor's center in the middle.
  center = visitor.track.from.mix(visitor.track.to, F64(tick - 48) / 300.0)
  sketch = css(".coral .sketch")
  scale = tab.bounding_box(sketch).width / 13.0
  for p in visitor.outline_at(F64(tick)).loops.flat_map(points => points) {
    expect tab.color_at(sketch, (6.5 + p.x - center.x) * scale, (6.5 + p.y - center.y) * scale).a
      > 200
  }

  (tip, last_stones) = (visitor.track.to, visitor.covered_at(340).map(center_of))
  far = last_stones.max_by(p => (p - center).length()) else panic("it hasn't gone by then")
  (tip_before, far_before) = (color_at(tab, tip.x, tip.y), redness(tab, far.x, far.y))
  tab.click(choice(visitor.solid.title))
  expect tip_before.g > 100 and color_at(tab, tip.x, tip.y).g < 60
  expect redness(tab, far.x, far.y) > far_before + 12
}
