import test_tabs { BoundingBox, BrowserTab, TestColor, css, wait }
import ../helpers {
  board, color_at, dawn_of, drag, is_in_window, open_on_phone, paused_day, pixels, point_at, spare,
  stone_width, text_of, tick_of,
}
import ../rules/day { with_clock_at }
import ../rules/visit { Color, color_of }
import ../rules/week { Weekday }

test "from the tick when it lands, each visitor has a tag in town that hides no other" {
  set_time_limit(3m)
  dawn = Day(each(Weekday.all), each(1, 2))
  for tick in 0..dawn.weekday.ticks() by 12 {
    tags = tags_of(with_clock_at(dawn, tick))
    expect tags.size == dawn.visits.count(visit => visit.visitor.is_present(tick))
    for i, tag in tags {
      stones = dawn.visits[tag.number].visitor.covered_at(tick + 1)
      expect stones.any(stone => (center_of(stone) - tag.anchor).length() < 1.5)
      expect tag.is_in_town()
      expect tags[..i].all(other => (other.center() - tag.center()).length() >= 2.0 * radius)
    }
  }
}

// Whether the tag covers the point in a town of any of these widths in pixels. As in style.css,
// it's 24 pixels across, and stands off from its anchor by 15% of that.
fn covers(tag: Tag, p: Point) -> Bool {
  [304.0, 344.0, 500.0, 904.0, 1800.0].any(width => {
    pixels_apart = (p - tag.anchor) * stone_width(width) - toward(tag.side) * (12.0 + 3.6)
    pixels_apart.length() < 13.5
  })
}

fn expect_plain(tags: [Tag], points: [Point]) {
  for i, tag in tags {
    expect tag.is_in_town() and not points.any(p => covers(tag, p))
    expect tags[..i].all(other => (other.center() - tag.center()).length() >= 2.0 * radius)
  }
}

fn named_at(dawn: Day, tick: Int) -> Day {
  var day = with_clock_at(dawn, tick)
  for number, visit in dawn.visits {
    if visit.visitor.is_present(tick) { _ = day.name(color_of(number), visit.visitor.solid) }
  }

  day
}

test "no tag hides the tip of an arrow, and one that's over the whistle's stone moves or fades" {
  set_time_limit(3m)

  // Tuesday's 14 and Friday's 10 have tight corners, and so has Wednesday's 2 for the whistle.
  dawn = Day(each(Weekday.all[1..]), each(2, 10, 14))
  var cornered = 0
  for tick in 0..dawn.weekday.ticks() by 6 {
    day = named_at(dawn, tick)
    tips = day.visits.filter_map(visit => visit.known_track()?.to)
    expect_plain(tags_of(day), tips)
    for tag in tags_of(day) {
      // The whistle is aimed just where this tag was.
      center = tag.center()
      aim = Stone { x: center.x.round().to_int_clamped(), y: center.y.round().to_int_clamped() }
      aside = tags_of(day, whistle: aim)
      expect_plain(aside, tips)
      for covering in aside.filter(it => covers(it, center_of(aim))) {
        expect covering.hides_stone(aim)
        cornered += 1
      }
    }
  }

  // That's a few seconds of a day at most.
  expect cornered <= 12
}

test "a tag that has only one place in town clear of its arrow stays there, and is made faint" {
  aim = Stone { x: 12, y: 28 }
  tags = tags_of(named_at(Day(:thursday, 187), 618), whistle: aim)
  expect tags.map(tag => tag.hides_stone(aim)) == [false, false, true]
}

// A moment when a visitor's path ends under its number, just at the edge of its outline.
fn moment_with_hidden_tip(dawn: Day) -> (Int, Tag) {
  for tick in 0..dawn.weekday.ticks() by 3 {
    for tag in tags_of(with_clock_at(dawn, tick)) {
      tip = dawn.visits[tag.number].visitor.track.to
      if (tip - tag.center(size: 0.6)).length() < 0.5 { return (tick, tag) }
    }
  }

  panic("this draw has no such moment")
}

// In pixels, from a place in town to the edge of the number's white rim.
fn clearance(tab: BrowserTab, number: Str, p: Point) -> F64 {
  (town, box, (x, y)) = (tab.bounding_box(board), tab.bounding_box(number), pixels(tab, p.x, p.y))
  center = point(box.x + box.width / 2.0, box.y + box.height / 2.0)
  (point(town.x + x, town.y + y) - center).length() - box.width / 2.0 - 1.5
}

test "a number steps aside for its arrow's tip once it's named, and for the whistle"
    with test_tabs {
  set_time_limit(4m)
  (width, height) = each((1280, 800), (360, 740))
  tab = open_on_phone(width, height)
  tab.click(css("#friday"))
  dawn = dawn_of(tab, :friday)
  (tick, tag) = moment_with_hidden_tip(dawn)
  tab.press("h")
  wait(1s * (tick / 36 - 1))
  tab.press("h")
  while tick_of(tab) < tick { wait(250ms) }
  tab.press("p")

  (visitor, color) = (dawn.visits[tag.number].visitor, color_of(tag.number).name)
  (number, tip) = (css(".town .{color}"), visitor.track.to)
  expect clearance(tab, number, tip) < 0.0
  tab.click(css(".{color} button", text: visitor.solid.title))
  expect clearance(tab, number, tip) > 6.0 and tab.texts(number) == ["{tag.number + 1}"]
  pixel = color_at(tab, tip.x, tip.y)
  expect pixel.r + pixel.g + pixel.b < 330

  moved = tags_of(named_at(dawn, tick)).first_where(it => it.number == tag.number)
  center = moved?.center(size: 0.6) else panic("it's still in town")
  aim = point(center.x.round(), center.y.round())
  tab.press("w")
  point_at(tab, aim.x, aim.y)
  expect clearance(tab, number, aim) > 6.0 and clearance(tab, number, tip) > 2.0
}

// Each visitor's color has most of a different one of red, green and blue.
fn color_seen(pixel: TestColor) -> Color? {
  most = max(pixel.r, max(pixel.g, pixel.b))
  if pixel.a < 255 or most - min(pixel.r, min(pixel.g, pixel.b)) < 50 { return none }
  if most == pixel.r { Color.coral } else if most == pixel.g { Color.teal } else { Color.violet }
}

// The visitors' colors that a canvas has in a square, which is given in pixels of the window.
fn colors_in(tab: BrowserTab, canvas: Str, area: BoundingBox) -> Set<Color> {
  box = tab.bounding_box(canvas)
  var colors = Set<Color>()
  for i in 0..100 {
    x = area.x - box.x + area.width * (F64(i % 10) + 0.5) / 10.0
    y = area.y - box.y + area.height * (F64(i / 10) + 0.5) / 10.0
    if not (0.0 <= x < box.width and 0.0 <= y < box.height) { continue }
    if color_seen(tab.color_at(canvas, x, y)) is some(color) { colors.add(color) }
  }

  colors
}

test "with three visitors on Saturday, each outline's number and color are one card's"
    with test_tabs {
  set_time_limit(4m)
  (width, height) = each((1280, 800), (360, 740))
  tab = paused_day(weekday: :saturday, at: 21s, in_tab: open_on_phone(width, height))
  wait(250ms)
  expect text_of(tab, ".town .number") == "1 | 2 | 3"
  for i, color in Color.all {
    (tag, sketch) = (css(".town .{color.name}"), css(".{color.name} .sketch"))
    expect tab.texts(tag) == ["{i + 1}"] and text_of(tab, ".{color.name} .number") == "{i + 1}"
    expect colors_in(tab, sketch, tab.bounding_box(sketch)).keys() == [color]

    box = tab.bounding_box(tag)
    expect box.width >= 22.0 and is_in_window(box, width, height)
    around = BoundingBox { x: box.x - 12.0, y: box.y - 12.0, width: 48.0, height: 48.0 }
    expect colors_in(tab, board, around).has(color)
  }
}

test "a visitor's number shows at the very tick when it lands, and a rope can be laid through it"
    with test_tabs {
  set_time_limit(2m)
  tab = open_on_phone(360, 740)
  tab.click("Begin Monday")
  while tab.count(css(".choices")) == 0 {
    expect tab.count(css(".number")) == 0
    wait(250ms)
  }

  tab.click("Pause")
  expect tick_of(tab) == 48 and text_of(tab, ".town .number") == "1"
  drag(tab, 23.5, 14.0, 30.0, 14.0)
  expect spare(tab) == "7 of 8 ropes"
}
