// Whole days, played by scripted wardens.
import ./clock { ticks_per_second }
import ./day { Day }
import ./geometry { Point, center_of }
import ./paving { Stone, columns, stone_count }
import ./rope { Rope, longest_rope, rope, rope_supply, stretch }
import ./stars { meets, stars_earned }
import ./visit { Color }
import ./week { Weekday }
import ./whistle { carries }

// What the page shows of the named visitors and the walkers. The watchful warden's ropes and
// whistles go by nothing else.
data Sight { threats: List<Threat>, walkers: List<Walker> }

// `near` is the part of its forecast that's within two stones of its outline.
data Threat { near: List<Stone>, heading: Point }

data Walker { stone: Stone, route_end: Stone, is_feeling: Bool }

fn sight_of(day: Day) -> Sight {
  threats = Color.all.filter_map(card => {
    visit = day.visits[try day.visit_on(card)]
    (forecast, outline) = (try visit.forecast(day.tick), visit.visitor.covered_at(day.tick))
    near = forecast.keys().filter(stone => outline.any(other => stone.squared_distance(other) <= 8))
    track = try visit.known_track()
    Threat { near, heading: track.to - track.from }
  })

  walkers = day.crowd.citizens.filter_map(citizen => {
    walk = try citizen.walk()
    route_end = walk.stones_ahead().last() else walk.stone
    Walker { stone: walk.stone, route_end, is_feeling: citizen.curiosity.is_feeling(day.tick) }
  })

  Sight { threats, walkers }
}

// The least and the greatest, drawn in evenly until a rope reaches between them.
fn span(numbers: [Int]) -> (Int, Int) {
  (low, high) = (numbers.min() else 0, numbers.max() else 0)
  excess = max(0, high - low - longest_rope)
  (low + excess / 2, high - excess.ceil_div(2))
}

// Three sides of a box, with the leading one first. It's open behind, so those inside can leave.
fn Threat.pen(self) -> List<Rope> {
  (west, east) = span(@near.map(stone => Int(stone.x)))
  (north, south) = span(@near.map(stone => Int(stone.y)))
  posts =
    [(west, north), (east, north), (east, south), (west, south)].map(((x, y)) => Stone { x, y })
  var sides = [0, 1, 2, 3].filter_map(i => stretch(posts[i], posts[(i + 1) % 4]))
  sides.sort_by(side => -(center_of(side.from) + center_of(side.to)).dot(@heading))
  sides.truncate(3)
  sides
}

fn Sight.ropes(self) -> List<Rope> {
  pens = @threats.map(threat => threat.pen())
  var ropes = [0, 1, 2].flat_map(side => pens.filter_map(pen => pen.get(side)))
  ropes.truncate(rope_supply)
  ropes
}

fn ticks_between(one: Stone, other: Stone) -> Int {
  (across, down) = ((one.x - other.x).abs(), (one.y - other.y).abs())
  5 * max(across, down) + 2 * min(across, down)
}

// Roughly how many ticks a call to this stone would save them, less the detour.
fn Walker.gain(self, stone: Stone, danger: Set<Stone>) -> Int {
  if not carries(stone, @stone) { return 0 }
  saved = if not @is_feeling { 0 } else if danger.has(@stone) { 125 } else { 25 }
  saved
    + ticks_between(@stone, @route_end)
    - ticks_between(@stone, stone)
    - ticks_between(stone, @route_end)
}

// The stones that are worth a blow, with the best first.
fn Sight.calls(self) -> List<Stone> {
  if not @walkers.any(walker => walker.is_feeling) { return [] }
  danger = Set.of(@threats.flat_map(threat => threat.near))
  List
    .filled_by(stone_count, i => Stone { x: i % columns, y: i / columns })
    .filter(stone => not danger.has(stone))
    .map(stone => (stone, @walkers.sum(walker => walker.gain(stone, danger))))
    .filter(((_, gain)) => gain >= 40)
    .sorted_by(((_, gain)) => -gain)
    .map(((stone, _)) => stone)
}

// Names each visitor two seconds after it lands. Every two seconds it moves its ropes, as a player
// could in a pause, and twice a second it looks for someone to call clear.
fn play_watchfully(edit day: Day) {
  while not day.is_over() {
    day.advance()
    for card in Color.all {
      number = day.visit_on(card) else continue
      if day.tick != day.visits[number].visitor.arrival + 2 * ticks_per_second { continue }
      expect day.name(card, day.visits[number].visitor.solid) == :right
    }

    if day.tick % (2 * ticks_per_second) == 0 { move_ropes(edit day, sight_of(day).ropes()) }
    if day.tick % (ticks_per_second / 2) != 0 or day.ticks_to_breathe() > 0 { continue }
    for stone in sight_of(day).calls() {
      if day.blow(stone) == :blown { break }
    }
  }
}

fn move_ropes(edit day: Day, wanted: [Rope]) {
  for laid in day.ropes.laid.filter(laid => not wanted.has(laid)) { day.reclaim(laid) }
  for missing in wanted.filter(one => not day.ropes.laid.has(one)) { _ = day.lay(missing) }
}

test "a good warden can earn all three stars on every day of the week" {
  set_time_limit(3m)
  weekday = each(Weekday.all)

  // Some draws are too hard for this warden, so it's given one of each day that isn't.
  var day = Day(weekday, [3, 1, 4, 3, 1, 3][Int(weekday)])
  play_watchfully(edit day)
  expect stars_earned(day) == 3
}

// Lays all eight ropes round the box from (6, 9) to (41, 22) at dawn, and does nothing else.
fn play_with_one_fence(edit day: Day) {
  for (west, east) in [(6, 18), (18, 30), (30, 41)] {
    for y in [9, 22] { expect day.lay(rope(west, y, east, y)) == :laid }
  }

  for x in [6, 41] { expect day.lay(rope(x, 10, x, 21)) == :laid }
  while not day.is_over() { day.advance() }
}

// On how many of 20 draws of each day from Tuesday on a warden earns the stars for errands and
// safety.
fn good_days(play: fn(edit Day)) -> List<Int> {
  Weekday.all[1..].map(weekday => {
    var count = 0
    for draw in 0..20 {
      var day = Day(weekday, 1000 * Int(weekday) + draw)
      play(edit day)
      if meets(day, :errands) and meets(day, :safety) { count += 1 }
    }

    count
  })
}

// The bound on each sum is what the game has to meet. The counts were recorded from runs, and are
// the ones in README.md.
test "one fence at dawn earns both stars on at most 15 draws of 100" {
  set_time_limit(80m)
  counts = good_days(play_with_one_fence)
  expect counts.sum() <= 15
  expect counts == [0, 0, 0, 0, 1]
}

test "naming, roping and whistling earns both stars on at least 40 draws of 100" {
  set_time_limit(80m)
  counts = good_days(play_watchfully)
  expect counts.sum() >= 40
  expect counts == [13, 12, 16, 9, 9]
}
