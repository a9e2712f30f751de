// Raising, lowering and blowing the whistle on the page.
import test_tabs { css, wait }
import ./helpers {
  begin_monday, board, click_at, drag, is_raised, open_on_phone, point_at, spare, tap_at, text_of,
  tick_of, wait_for_dusk, was_blown,
}

with test_tabs

test "in a pause the whistle is refused on a tree and a rope, is blown, and waits four seconds" {
  set_time_limit(3m)
  tab = begin_monday()
  drag(tab, 8.0, 12.0, 8.0, 20.0)
  while tick_of(tab) < 120 { wait(250ms) }
  tab.click("Pause")
  tab.press("w")
  expect tick_of(tab) == 120 and is_raised(tab)

  click_at(tab, 17.0, 9.0)
  expect text_of(tab, "#advice") == "A tree is on that stone. Blow the whistle on an open one."
  click_at(tab, 8.0, 16.0)
  expect text_of(tab, "#advice") == "A rope is on that stone. Blow the whistle on an open one."
  expect spare(tab) == "7 of 8 ropes" and is_raised(tab)

  // This is near enough for a click to reclaim the rope, or for a drag to start from its post.
  click_at(tab, 8.7, 12.0)
  expect was_blown(tab) and spare(tab) == "7 of 8 ropes"
  wait(10s)
  tab.press("w")
  expect was_blown(tab) and tab.is_disabled(css("#whistle"))

  tab.click("Pause")
  while tick_of(tab) < 168 {
    tab.press("w")
    expect not is_raised(tab) and text_of(tab, "#whistle") == "Whistle {14 - tick_of(tab) / 12}"
    wait(250ms)
  }

  tab.press("w")
  expect tick_of(tab) == 168 and is_raised(tab) and text_of(tab, "#whistle") == "Whistle"

  // These are the totals of this Monday with no warden, as in dusk.tests.
  wait_for_dusk(tab)
  expect tab.texts(css(".aims small"))[0].ends_with("and 93 without.")
  expect tab.texts(css(".aims small"))[1].ends_with("and 16 without.")
  tab.click("Try again")
  expect not is_raised(tab)
}

test "Escape, W or the button lowers it, wherever the focus is, and clicks then work as before" {
  set_time_limit(2m)
  tab = begin_monday()
  drag(tab, 8.0, 12.0, 8.0, 20.0)
  for place in [board, "Hurry"] {
    for key in ["escape", "w"] {
      tab.click("Whistle")
      expect is_raised(tab)
      tab.press_in(place, key)
      expect not is_raised(tab)
    }
  }

  tab.press("w")
  tab.click("Whistle")
  click_at(tab, 8.0, 16.0)
  expect spare(tab) == "8 of 8 ropes" and text_of(tab, "#whistle") == "Whistle"
}

test "raising or lowering it in the middle of a press neither blows it nor moves a rope" {
  set_time_limit(2m)
  tab = begin_monday()
  drag(tab, 8.0, 12.0, 8.0, 20.0)
  for (x, to_x) in [(20.0, 26.0), (8.0, 8.0)] {
    point_at(tab, x, 16.0)
    tab.pointer_down()
    point_at(tab, to_x, 16.0)
    tab.press("w")
    tab.pointer_up()
    expect spare(tab) == "7 of 8 ropes" and text_of(tab, "#whistle") == "Whistle"
  }

  expect not is_raised(tab)
}

test "a drag blows it where it ends, unless that's out of town, and lays no rope" {
  set_time_limit(2m)
  tab = begin_monday()
  tab.press("w")
  drag(tab, 20.0, 12.0, 20.0, -2.0)
  expect is_raised(tab)
  drag(tab, 17.0, 9.0, 22.0, 9.0)
  expect was_blown(tab) and spare(tab) == "8 of 8 ropes"
}

test "on a busy Saturday it can be blown by touch alone, or by the keys alone, and nothing moves" {
  set_time_limit(4m)
  (width, height) = each((1280, 800), (360, 740))
  tab = open_on_phone(width, height)
  tab.tap(css("#saturday"))
  tab.press("h")
  wait(5s)
  tab.press("p")
  expect tab.count(css(".choices")) == 3
  before = tab.bounding_boxes(css("#board, .toolbar button, .visitor-card"))
  if each(true, false) {
    tab.tap("Whistle")
    expect is_raised(tab)
    tap_at(tab, 24.0, 3.0)
  } else {
    tab.focus("Pause")
    for key in ["w", "shift+up", "shift+up", "shift+up", "up", "enter"] { tab.press(key) }
  }

  expect was_blown(tab) and spare(tab) == "8 of 8 ropes"
  expect tab.bounding_boxes(css("#board, .toolbar button, .visitor-card")) == before
  expect tab.bounding_box("Pause").y == tab.bounding_box(css("#whistle")).y
}
