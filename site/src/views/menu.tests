import random
import test_tabs { BrowserTab, css, wait }
import ../helpers {
  begin_monday, board, drag, open_with_saved, pixels, spare, text_of, tick_of, wait_for_dusk,
}

with test_tabs

fn is_asking(tab: BrowserTab) -> Bool { tab.count(css("dialog")) == 1 }

// All that the page says of the day.
fn state(tab: BrowserTab) -> Text {
  "{tick_of(tab)} | {text_of(tab, ".tally dd, #spare, .toolbar [aria-pressed=true], .visitor-card")}"
}

test "time stands still while it asks whether to leave, and Escape goes on as before" {
  set_time_limit(3m)
  tab = begin_monday()
  drag(tab, 20.0, 12.0, 26.0, 12.0)
  wait(20s)
  tab.click("Hurry")
  tab.click("The week")
  expect is_asking(tab) and tab.is_visible("Leave Monday?")
  (before, stopped_at) = (state(tab), tick_of(tab))

  wait(5s)
  for key in ["r", "p", "escape"] { tab.press(key) }
  expect not is_asking(tab) and state(tab) == before
  expect spare(tab) == "7 of 8 ropes"
  expect text_of(tab, ".toolbar [aria-pressed=true]") == "Hurry"

  wait(1s)
  expect tick_of(tab) == stopped_at + 36
}

test "staying is the default, and a paused day stays paused" {
  set_time_limit(2m)
  tab = begin_monday()
  wait(1s)
  tab.click("Pause")
  before = state(tab)
  for key in ["enter", "space"] {
    tab.click("The week")
    expect tab.is_focused("Stay")
    tab.press(key)
    wait(1s)
    expect not is_asking(tab) and state(tab) == before
  }
}

// Each of these does something to a day when it isn't being asked about.
const keys = [
  "r", "p", "h", "g", "w", "s", "up", "shift+left", "delete", "backspace", "tab", "shift+tab",
]

test "no key or click reaches the day while it asks, wherever the focus has gone" {
  set_time_limit(4m)
  tab = begin_monday()
  drag(tab, 8.0, 12.0, 8.0, 20.0)
  wait(5s)
  targets = tab.bounding_boxes(css("#board, .toolbar button, .choices button, nav button"))
  places = targets.map(box => (box.x + box.width / 6.0, box.y + box.height / 2.0))
  tab.click("The week")
  before = state(tab)

  var rng = random.new(1)
  for (x, y) in places {
    click_through(tab, x, y)
    for _ in 0..6 { tab.press(keys[rng.below(keys.size)]) }
    wait(250ms)
    expect is_asking(tab) and state(tab) == before
  }

  tab.click("Stay")
  expect not is_asking(tab) and state(tab) == before
}

// Clicks at a point of the window, whatever is there.
fn click_through(tab: BrowserTab, x: F64, y: F64) {
  box = tab.bounding_box(css("dialog"))
  tab.point_at(css("dialog"), x - box.x, y - box.y)
  tab.pointer_down()
  tab.pointer_up()
}

test "a raised whistle is still raised after Escape has answered the question" {
  tab = begin_monday()
  tab.press("w")
  tab.click("The week")
  tab.press("escape")
  expect not is_asking(tab) and text_of(tab, ".toolbar [aria-pressed=true]") == "Whistle"
}

test "a finger that was already on the town lays nothing while it asks" {
  set_time_limit(2m)
  tab = begin_monday()
  tab.focus("The week")
  ((x, y), (to_x, _)) = (pixels(tab, 20.0, 12.0), pixels(tab, 26.0, 12.0))
  tab.finger_down(board, x, y)
  tab.finger_move(board, to_x, y)
  tab.press("enter")
  expect is_asking(tab)
  tab.finger_up()
  tab.click("Stay")
  expect spare(tab) == "8 of 8 ropes"
}

test "leaving records no stars, and at dusk it doesn't ask" {
  set_time_limit(3m)
  tab = open_with_saved(`{"best":{"tuesday":2}}`)
  tab.click("Begin Monday")

  // So far nobody has been lifted, which would earn a star.
  expect tab.count(css("#safety.met")) == 1
  tab.click("The week")
  tab.click("Leave")
  expect tab.is_visible("Begin Monday")
  expect tab.stored(:local, "progress") == `{"best":{"tuesday":2}}`

  tab.click("Begin Monday")
  wait_for_dusk(tab)
  tab.click("The week")
  expect not is_asking(tab) and tab.is_visible("You are the warden")
}
