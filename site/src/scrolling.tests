// What's in the window as each screen opens.
import test_tabs { BrowserTab, becomes_true, css, wait }
import ./helpers { open_on_phone, wait_for_dusk, windows }

with test_tabs

fn is_in_sight(tab: BrowserTab, selector: Str, height: Int) -> Bool {
  box = tab.bounding_box(css(selector))
  0.0 <= box.y <= F64(height) - box.height
}

fn is_at_top(tab: BrowserTab) -> Bool { tab.bounding_box(css("main")).y == 0.0 }

fn scroll_to_end(tab: BrowserTab) {
  tab.scroll_by(css("#advice"), 0.0, 2000.0)
  wait(250ms)
}

test "on a small phone on its side, the whole tilt is in sight, and the report is a scroll away" {
  set_time_limit(3m)
  tab = open_on_phone(each(568, 480), 320)
  tab.click("Begin Monday")
  wait_for_dusk(tab)
  for _ in 0..12 {
    expect is_in_sight(tab, "#overlook", 320)
    wait(250ms)
  }

  expect tab.is_focused(css(".report h2"))
  scroll_to_end(tab)
  expect is_in_sight(tab, ".report footer", 320)
}

test "on a phone, the first screen opens with its title in sight, and Enter begins the day" {
  set_time_limit(2m)
  (width, height) = each((390, 664), (375, 667), (844, 390))
  tab = open_on_phone(width, height)
  for _ in 0..2 {
    expect is_at_top(tab) and is_in_sight(tab, "h1", height)
    tab.press("enter")
    expect tab.texts(css("#clock dt")) == ["Monday"]
    for button in ["The week", "Leave"] { tab.click(button) }
  }
}

test "in a window of any shape, dusk has the whole picture in sight, wherever it was scrolled to" {
  set_time_limit(8m)
  tab = open_on_phone(360, 640)
  var hidden = List<(Int, Int)>()
  for (width, height) in windows {
    // A small town is quick to draw.
    tab.resize(240, 320)
    tab.click(css("#monday"))
    tab.press("h")
    wait(20s)
    tab.resize(width, height)
    scroll_to_end(tab)
    expect becomes_true(3s, () => tab.count(css(".report")) == 1)
    if not is_in_sight(tab, "#overlook", height) { hidden.push((width, height)) }
    tab.click("The week")
  }

  expect hidden == []
}

test "in a window of any shape, the first screen is at its top, however it's come to" {
  set_time_limit(8m)
  tab = open_on_phone(360, 640)
  var faults = List<Text>()
  for (width, height) in windows {
    tab.resize(width, height)
    scroll_to_end(tab)
    tab.reload()
    tab.set_frame_rate(4)
    wait(250ms)
    if not is_at_top(tab) { faults.push("after a reload at {width}x{height}") }

    for key in ["g", "escape"] { tab.press(key) }
    if not is_at_top(tab) { faults.push("after the guide at {width}x{height}") }

    tab.press("enter")
    tab.click("The week")
    tab.scroll_by(css("dialog"), 0.0, 2000.0)
    tab.click("Leave")
    if not is_at_top(tab) { faults.push("after leaving at {width}x{height}") }
  }

  expect faults == []
}
