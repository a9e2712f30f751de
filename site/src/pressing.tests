// Whether a press on the town is a click or a drag, and what a short drag does.
import math { tau }
import random
import test_tabs { BrowserTab }
import ./helpers {
  board, drag, has_just, hold, lay, open_on_phone, paused_day, pixel_of, pixels, point_at, scale_of,
  swipe,
}
import ./rules/geometry { Point, center_of, direction, point }
import ./rules/paving { Stone }
import ./rules/rope { Rope, Ropes, rope }
import ./rules/slide { Slide }

with test_tabs

test "a finger's nudge of one stone slides a rope, and a tap that wobbles reclaims it" {
  set_time_limit(2m)
  (width, height) = each((1280, 800), (360, 740))
  tab = paused_day([rope(20, 10, 28, 10)], in_tab: open_on_phone(width, height))
  swipe(tab, 24.0, 10.0, 24.0, 11.0)
  tab.finger_up()
  expect has_just(tab, [rope(20, 11, 28, 11)])

  (x, y) = pixels(tab, 24.0, 11.0)
  tab.finger_down(board, x, y)
  tab.finger_move(board, x, y + 4.0)
  tab.finger_up()
  expect has_just(tab, [])
}

test "a mouse's nudge slides a rope if it reaches the next stone, and otherwise leaves it" {
  set_time_limit(2m)
  tab = paused_day([rope(20, 10, 28, 10)], in_tab: open_on_phone(1280, 800))
  drag(tab, 24.0, 10.0, 24.0, 10.4)
  expect has_just(tab, [rope(20, 10, 28, 10)])
  drag(tab, 24.0, 10.0, 24.0, 10.8)
  expect has_just(tab, [rope(20, 11, 28, 11)])
}

test "a finger closes a gap of one stone in a fence" {
  set_time_limit(2m)
  (width, height) = each((1280, 800), (360, 740))
  fence = [rope(20, 10, 28, 10), rope(38, 10, 30, 10)].list()
  tab = paused_day(fence, in_tab: open_on_phone(width, height))
  swipe(tab, 28.2, 10.0, 29.8, 10.0)
  tab.finger_up()
  expect has_just(tab, fence + [rope(28, 10, 30, 10)])
}

test "a drag of one stone from a post lays a rope, and one that comes back does nothing" {
  set_time_limit(2m)
  (width, height, is_touch) = each((1280, 800, false), (1280, 800, true), (360, 740, true))
  tab = paused_day([rope(20, 10, 28, 10)], in_tab: open_on_phone(width, height))
  if is_touch {
    swipe(tab, 28.0, 10.0, 29.0, 10.0)
    tab.finger_up()
    swipe(tab, 20.0, 10.0, 20.0, 14.0)
    (x, y) = pixels(tab, 20.0, 10.0)
    tab.finger_move(board, x, y)
    tab.finger_up()
  } else {
    drag(tab, 28.0, 10.0, 29.0, 10.0)
    hold(tab, 20.0, 10.0, 20.0, 14.0)
    point_at(tab, 20.0, 10.0)
    tab.pointer_up()
  }

  expect has_just(tab, [rope(20, 10, 28, 10), rope(28, 10, 29, 10)])
}

test "a press of 6 pixels is a click, and one of 7 isn't, even if it comes back" {
  set_time_limit(2m)
  (width, height) = each((1280, 800), (360, 740))
  is_touch = each(false, true)
  tab = paused_day([rope(20, 10, 28, 10)], in_tab: open_on_phone(width, height))
  scale = scale_of(tab)
  start = pixel_of(point(24.0, 10.0), scale).map(n => n.floor())
  press_along(tab, [start, start + point(7.0, 0.0), start], is_touch)
  expect has_just(tab, [rope(20, 10, 28, 10)])
  press_along(tab, [start, start + point(6.0, 0.0)], is_touch)
  expect has_just(tab, [])
}

fn stone_of(p: Point) -> Stone {
  Stone { x: p.x.round().to_int_clamped(), y: p.y.round().to_int_clamped() }
}

type Outcome = nothing | reclaimed | slid | laid

// What README.md says of a press that goes by these places, where a stone is `scale` pixels wide.
fn play_out(edit ropes: Ropes, path: [Point], scale: F64, is_touch: Bool) -> Outcome {
  (start, end) = (path[0], path[path.size - 1])
  (rope_reach, post_reach) = if is_touch { (1.8, 2.1) } else { (0.9, 1.2) }
  if path.all(p => (p - start).length() * scale <= 6.0) {
    ropes.reclaim(ropes.nearest(end, rope_reach) else return :nothing)
    return :reclaimed
  }

  (first, last) = (stone_of(start), stone_of(end))
  if last == first { return :nothing }
  posts = ropes.laid.flat_map(laid => [laid.from, laid.to])
  post = nearest_of(posts, start, post_reach)
  if post is none and ropes.nearest(start, rope_reach) is some(held) {
    slide = Slide { rope: held, dx: last.x - first.x, dy: last.y - first.y }
    ropes = slide.applied_to(ropes) catch _ { return :nothing }
    return :slid
  }

  from = post else first
  if last == from { return :nothing }
  to = nearest_of(posts.filter(other => other != from), end, post_reach) else last
  if ropes.lay(Rope { from, to }) == :laid { :laid } else { :nothing }
}

fn nearest_of(posts: [Stone], p: Point, reach: F64) -> Stone? {
  post = try posts.min_by(post => (center_of(post) - p).length())
  if (center_of(post) - p).length() <= reach { post } else { none }
}

// The path is in pixels of the board.
fn press_along(tab: BrowserTab, path: [Point], is_touch: Bool) {
  for i, pixel in path {
    (x, y) = (pixel.x, pixel.y)
    if not is_touch {
      tab.point_at(board, x, y)
      if i == 0 { tab.pointer_down() }
    } else if i == 0 {
      tab.finger_down(board, x, y)
    } else {
      tab.finger_move(board, x, y)
    }
  }

  if is_touch { tab.finger_up() } else { tab.pointer_up() }
}

// A tab is slow to open, so this draws many presses for each. They begin by a gap in a fence, or
// beside it, and stray either about as far as a click may, or a few stones.
test "a short press of any kind does what the rules say, by mouse or finger, on any screen" {
  set_time_limit(8m)
  (width, height) = each((1280, 800), (360, 740))
  is_touch = each(false, true)
  fence = [rope(20, 10, 28, 10), rope(30, 11, 30, 18)]
  tab = paused_day(fence, in_tab: open_on_phone(width, height))

  // With one dot to a pixel, a slanting rope's edge is too blurred to read on a phone.
  if width == 360 { tab.resize(width, height, pixel_ratio: 2.0) }
  scale = scale_of(tab)
  var rng = random.new(width), seen = Set<Outcome>()
  for _ in 0..30 {
    spot =
      [point(24.0, 10.0), point(28.0, 10.0), point(30.0, 11.0), point(25.0, 14.0)][rng.below(4)]
    start = spot + direction(tau * rng.float()) * 1.3 * rng.float()
    var path: List<Point> = [start], ropes = Ropes()
    for _ in 0..=rng.below(2) {
      distance = rng.float() * if rng.below(2) == 0 { 10.0 / scale } else { 2.5 }
      path.push(start + direction(tau * rng.float()) * distance)
    }

    for laid in fence { _ = ropes.lay(laid) }
    outcome = play_out(edit ropes, path, scale, is_touch)
    seen.add(outcome)
    press_along(tab, path.map(p => pixel_of(p, scale)), is_touch)
    expect has_just(tab, ropes.laid)
    if outcome != :nothing {
      tab.press("r")
      lay(tab, fence)
    }
  }

  expect seen.size == Outcome.all.size
}
