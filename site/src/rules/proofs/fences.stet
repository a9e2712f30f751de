// That a rope closes just the stones under it, and that nobody gets across those.
part of rope

spec fn steps_between(from: Stone, to: Stone) -> Int {
  max(1, max((to.x - from.x).abs(), (to.y - from.y).abs()))
}

// Whether this is the stone that's nearest to the line after `i` of its equal steps.
spec fn is_stop(from: Stone, to: Stone, i: Int, stone: Stone) -> Bool {
  is_nearest(stone.x - from.x, (to.x - from.x) * i, steps_between(from, to))
    and is_nearest(stone.y - from.y, (to.y - from.y) * i, steps_between(from, to))
}

// How far the stone is from `from`, in the direction that the line mostly runs.
spec fn progress(from: Stone, to: Stone, stone: Stone) -> Int {
  is_across = (to.x - from.x).abs() >= (to.y - from.y).abs()
  if is_across { (stone.x - from.x).abs() } else { (stone.y - from.y).abs() }
}

proof fn only_one_is_nearest(one: Int, other: Int, top: Int, bottom: Int) {
  require is_nearest(one, top, bottom)
  claim is_nearest(other, top, bottom) == (other == one)
}

proof fn is_stop_if_under(from: Stone, to: Stone, i: Int, stone: Stone) {
  require from != to, 0 <= i <= steps_between(from, to)
  claim is_stop(from, to, i, stone)
    == (lies_under(from, to, stone) and i == progress(from, to, stone))

  (dx, dy) = (to.x - from.x, to.y - from.y)
  if dx.abs() >= dy.abs() {
    only_one_is_nearest(if dx > 0 { i } else { -i }, stone.x - from.x, dx * i, dx.abs())
  } else {
    only_one_is_nearest(if dy > 0 { i } else { -i }, stone.y - from.y, dy * i, dy.abs())
  }
}

proof fn only_one_is_a_stop(from: Stone, to: Stone, i: Int, one: Stone, other: Stone) {
  require is_stop(from, to, i, one), is_stop(from, to, i, other)
  claim one == other
}

proof fn stops_lie_under(from: Stone, to: Stone, stops: [Stone]) {
  require from != to, stops.size == steps_between(from, to) + 1
  require every i, stop in stops { is_stop(from, to, i, stop) }
  claim every stone: Stone { stops.has(stone) == lies_under(from, to, stone) }

  prove every i, stop in stops { lies_under(from, to, stop) } by {
    is_stop_if_under(from, to, i, stop)
  }

  prove every stone: Stone {
    if lies_under(from, to, stone) { stops.has(stone) }
  } by {
    // How far along the stone is says which of the stops it must be.
    i = progress(from, to, stone)
    is_stop_if_under(from, to, i, stone)
    only_one_is_a_stop(from, to, i, stone, stops[i])
  }
}

proof fn stops_run_between(from: Stone, to: Stone, stops: [Stone]) {
  require from != to, stops.size == steps_between(from, to) + 1
  require every i, stop in stops { is_stop(from, to, i, stop) }
  claim stops[stops.size - 1] == to and from.squared_distance(stops[1]) <= 2
  claim every i in 1..stops.size { stops[i] != from }

  prove (stops[1].x - from.x).abs() <= 1 and (stops[1].y - from.y).abs() <= 1
}

// Which side of the line from `from` through `to` the stone's center is on. It's 0 on the line.
spec fn side(from: Stone, to: Stone, stone: Stone) -> Int {
  (to.x - from.x) * (stone.y - from.y) - (to.y - from.y) * (stone.x - from.x)
}

// Whether the numbers from `a` to `b` and those from `c` to `d` have one in common.
spec fn overlap(a: Int, b: Int, c: Int, d: Int) -> Bool {
  max(min(a, b), min(c, d)) <= min(max(a, b), max(c, d))
}

// Whether the straight line between the posts has a point in common with that from `a` to `b`.
pub spec fn Rope.is_touched(self, a: Stone, b: Stone) -> Bool {
  overlap(@from.x, @to.x, a.x, b.x)
    and overlap(@from.y, @to.y, a.y, b.y)
    and overlap(side(@from, @to, a), side(@from, @to, b), 0, 0)
    and overlap(side(a, b, @from), side(a, b, @to), 0, 0)
}

// No step crosses a rope or even touches it, unless it begins under that rope.
pub proof fn is_never_crossed(rope: Rope, ground: Ground, from: Stone, step: Step, to: Stone) {
  require every stone in rope.stones() { not ground.is_open(stone) }
  require not rope.stones().has(from), ground.allows(from, step), from.after(step) == some(to)
  claim not rope.is_touched(from, to)

  prove not lies_under(rope.from, rope.to, from) and not lies_under(rope.from, rope.to, to)
  prove not lies_under(rope.from, rope.to, Stone { x: from.x, y: to.y })
  prove not lies_under(rope.from, rope.to, Stone { x: to.x, y: from.y })

  // Any rope can be mirrored so that it runs mostly east.
  (dx, dy) = (rope.to.x - rope.from.x, rope.to.y - rope.from.y)
  (x, y) = (from.x - rope.from.x, from.y - rope.from.y)
  if dx >= dy.abs() { holds_running_east(dx, dy, x, y, step.dx, step.dy) }
  if -dx >= dy.abs() { holds_running_east(-dx, dy, -x, y, -step.dx, step.dy) }
  if dy > dx.abs() { holds_running_east(dy, dx, y, x, step.dy, step.dx) }
  if -dy > dx.abs() { holds_running_east(-dy, dx, -y, x, -step.dy, step.dx) }
}

// The rope runs from (0, 0) to (dx, dy), and the step begins at (x, y).
proof fn holds_running_east(dx: Int, dy: Int, x: Int, y: Int, across: Int, down: Int) {
  require dx > 0, dy.abs() <= dx, across.abs() <= 1, down.abs() <= 1
  require is_clear(dx, dy, x, y), is_clear(dx, dy, x + across, y + down)
  require is_clear(dx, dy, x + across, y), is_clear(dx, dy, x, y + down)
  claim not overlap(0, dx, x, x + across)
      or not overlap(0, dy, y, y + down)
      or not overlap(dx * y - dy * x, dx * (y + down) - dy * (x + across), 0, 0) by {
    cases across
    cases down
  }
}

spec fn is_clear(dx: Int, dy: Int, x: Int, y: Int) -> Bool {
  not (0 <= x <= dx and is_nearest(y, dy * x, dx))
}
