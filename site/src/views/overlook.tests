import test_tabs { BrowserTab, TestColor, wait }
import ../helpers { begin_monday, open_page, overlook, text_of, wait_for_dusk }

with test_tabs

// Pixels from all over the next frame, which are enough to tell whether anything large has moved.
fn glance(tab: BrowserTab) -> List<TestColor> {
  wait(250ms)
  box = tab.bounding_box(overlook)
  List.filled_by(144, i => {
    (across, down) = ((F64(i % 12) + 0.5) / 12.0, (F64(i / 12) + 0.5) / 12.0)
    tab.color_at(overlook, box.width * across, box.height * down)
  })
}

fn moves_within(tab: BrowserTab, time: Duration) -> Bool {
  before = glance(tab)
  wait(time)
  glance(tab) != before
}

test "with reduced motion the picture stands still until it's played, and the day runs as usual" {
  set_time_limit(3m)
  tab = open_page()
  expect moves_within(tab, 3s)
  tab.set_reduced_motion(true)
  tab.reload()
  tab.set_frame_rate(4)
  expect not moves_within(tab, 3s)

  tab.click("Begin Monday")
  wait(5500ms)
  expect text_of(tab, "#clock b") == "1:00"

  wait_for_dusk(tab)
  expect not moves_within(tab, 3s)
  expect text_of(tab, ".replay") == "Play" and tab.value("Time of day") == "198"
  tab.click("Play")
  wait(1s)
  expect tab.value("Time of day") == "222"
}

test "the replay goes round to dawn, and the arrows turn the picture without moving the time" {
  set_time_limit(3m)
  tab = begin_monday()
  wait_for_dusk(tab)
  wait(3s)
  tab.type("Time of day", "768")
  expect text_of(tab, ".replay") == "Play"
  tab.click("Play")
  wait(1s)
  expect tab.value("Time of day") == "12" and text_of(tab, ".replay") == "Hold"

  tab.click("Hold")
  tab.focus(overlook)
  before = glance(tab)
  for (key, back) in [("left", "right"), ("down", "up")] {
    tab.press(key)
    expect glance(tab) != before
    tab.press(back)
    expect glance(tab) == before and tab.value("Time of day") == "12"
  }
}
