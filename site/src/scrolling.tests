// What's in the window as each screen opens.
import test_tabs { BrowserTab, css, wait }
import ./helpers { open_on_phone, wait_for_dusk }

with test_tabs

fn is_in_sight(tab: BrowserTab, selector: Str, height: Int) -> Bool {
  box = tab.bounding_box(css(selector))
  0.0 <= box.y <= F64(height) - box.height
}

fn is_at_top(tab: BrowserTab) -> Bool { tab.bounding_box(css("main")).y == 0.0 }

fn scroll_to_end(tab: BrowserTab) {
  tab.scroll_by(css("#advice"), 0.0, 2000.0)
  wait(250ms)
}

test "on a small phone on its side, the whole tilt is in sight, and the report is a scroll away" {
  set_time_limit(3m)
  tab = open_on_phone(each(568, 480), 320)
  tab.click("Begin Monday")
  wait_for_dusk(tab)
  for _ in 0..12 {
    expect is_in_sight(tab, "#overlook", 320)
    wait(250ms)
  }

  expect tab.is_focused("Monday, at dusk")
  scroll_to_end(tab)
  expect is_in_sight(tab, ".report footer", 320)
}

test "on a phone, the first screen opens with its title in sight, and Enter begins the day" {
  set_time_limit(2m)
  (width, height) = each((390, 664), (375, 667), (844, 390))
  tab = open_on_phone(width, height)
  for _ in 0..2 {
    expect is_at_top(tab) and is_in_sight(tab, "h1", height)
    tab.press("enter")
    expect tab.texts(css("#clock dt")) == ["Monday"]
    for button in ["The week", "Leave"] { tab.click(button) }
  }
}
