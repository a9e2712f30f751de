import test_tabs { BrowserTab, css, wait }
import ../helpers { click_at, dawn_of, drag, open_page, point_at, spare, text_of, tick_of }
import ../rules/fixtures { run_until }
import ../rules/rope { Rope, rope }
import ../rules/slide { Slide }
import ../rules/day { Day }
import ../rules/week { Weekday }

with test_tabs

// The page's day played over again by the rules alone. `idle` is a day of its own in which the
// warden does nothing.
type Shadow { warded: Day, idle: Day }

fn Shadow.new(tab: BrowserTab, weekday: Weekday) -> Shadow {
  day = dawn_of(tab, weekday)
  Shadow { warded: day, idle: day }
}

fn Shadow.run_until(edit self, tick: Int) {
  run_until(edit @warded, tick)
  run_until(edit @idle, tick)
}

// Lets time pass, pauses the page, and compares its figures.
fn Shadow.follow(edit self, tab: BrowserTab, time: Duration) {
  tab.press("p")
  wait(time)

  // The shadow is never asked whether to leave.
  tab.click("The week")
  wait(1s)
  for key in ["r", "h", "escape"] { tab.press(key) }

  tab.press("p")
  @run_until(tick_of(tab))
  (ours, theirs) = (@warded.crowd, @idle.crowd)
  expect text_of(tab, "#errands dd") == "{ours.errands} vs {theirs.errands} without you"
  expect text_of(tab, "#safety dd") == "{ours.lifted} vs {theirs.lifted} without you"
  expect spare(tab) == "{8 - @warded.ropes.laid.size} of 8 ropes"
}

fn Shadow.lay(edit self, tab: BrowserTab, x: Int, y: Int, to_x: Int, to_y: Int) {
  drag(tab, F64(x), F64(y), F64(to_x), F64(to_y))
  expect @warded.lay(rope(x, y, to_x, to_y)) == :laid
}

// Slides a rope by its middle, after one slide that's refused and one that's cancelled.
fn Shadow.slide(edit self, tab: BrowserTab, laid: Rope, dx: Int, dy: Int) {
  (x, y) = (F64((laid.from.x + laid.to.x) / 2), F64((laid.from.y + laid.to.y) / 2))
  drag(tab, x, y, x, 0.0)
  expect text_of(tab, "#advice").starts_with("That slide would")
  point_at(tab, x, y)
  for key in ["s", "shift+down", "escape"] { tab.press(key) }

  drag(tab, x, y, x + F64(dx), y + F64(dy))
  expect @warded.slide(Slide { rope: laid, dx, dy }) == :slid
}

// Blows the whistle three stones along somebody's route, so that it's sure to be heard.
fn Shadow.blow(edit self, tab: BrowserTab) {
  stone =
    @warded.crowd.citizens.filter_map(citizen => (try citizen.walk()).stones_ahead().get(2))[1]
  tab.press("w")
  click_at(tab, F64(stone.x), F64(stone.y))
  expect @warded.blow(stone) == :blown
  expect @warded.crowd.citizens.any(citizen => citizen.walk()?.call == stone)
}

test "the page's totals, stars and record are what the rules give for the warden's moves" {
  set_time_limit(4m)
  tab = open_page()
  tab.click(css("#tuesday"))
  tab.press("p")
  var shadow = Shadow(tab, :tuesday)

  shadow.follow(tab, 5s)
  shadow.lay(tab, 7, 21, 7, 10)
  shadow.lay(tab, 7, 10, 16, 10)
  shadow.lay(tab, 16, 10, 16, 21)
  shadow.blow(tab)
  tab.click(css(".coral button", text: shadow.warded.visits[0].visitor.solid.title))

  tab.click("Hurry")
  shadow.follow(tab, 3250ms)
  shadow.lay(tab, 31, 21, 31, 10)
  shadow.lay(tab, 31, 10, 41, 10)
  shadow.lay(tab, 41, 10, 41, 21)
  tab.click(css(".teal button", text: shadow.warded.visits[1].visitor.solid.title))

  shadow.follow(tab, 5250ms)
  shadow.slide(tab, rope(31, 10, 41, 10), -4, 5)
  click_at(tab, 16.0, 14.0)
  shadow.warded.reclaim(rope(16, 10, 16, 21))
  shadow.blow(tab)
  tab.click(css(".violet button", text: shadow.warded.visits[2].visitor.solid.title))

  shadow.follow(tab, 4s)
  tab.click("Reclaim all")
  shadow.warded.reclaim_all()
  tab.click(css(".coral button", text: shadow.warded.visits[3].visitor.solid.title))

  shadow.follow(tab, 4s)
  tab.press("p")
  wait(5s)
  shadow.run_until(69 * 12)
  (ours, theirs) = (shadow.warded.crowd, shadow.idle.crowd)
  expect ours.errands != theirs.errands and ours.lifted != theirs.lifted
  expect tab.texts(css(".aims small")) == [
    "{ours.errands} with you, and {theirs.errands} without.",
    "{ours.lifted} with you, and {theirs.lifted} without.",
    "4 of 4 named at the first try.",
  ]

  is_safe = 2 * ours.lifted <= theirs.lifted and 4 * ours.errands >= 3 * theirs.errands
  aims = [ours.errands > theirs.errands, is_safe, true]
  for i, is_met in aims {
    star = css(".aims li:nth-child({i + 1}) .star")
    expect tab.attribute(star, "aria-label") == if is_met { "Earned" } else { "Missed" }
  }

  tab.reload()
  stars = aims.count(is_met => is_met)
  expect tab.attribute(css("#tuesday .stars"), "aria-label") == "{stars} of 3 stars"
  expect tab.count(css(".star.earned")) == stars
}
