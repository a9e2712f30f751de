import test_tabs { BrowserTab, css, open_tab, wait }

with test_tabs

fn begin_monday() -> BrowserTab {
  tab = open_tab("/")
  tab.set_frame_rate(4)
  tab.click("Begin Monday")
  tab
}

test "the clock counts down to dusk, stops for a pause, and runs three times as fast in a hurry" {
  tab = begin_monday()
  expect tab.texts(css("#clock b")) == ["1:05"]
  wait(5500ms)
  expect tab.texts(css("#clock b")) == ["1:00"]

  tab.click("Pause")
  wait(5s)
  expect tab.texts(css("#clock b")) == ["1:00"]

  tab.click("Pause")
  tab.click("Hurry")
  wait(2s)
  expect tab.texts(css("#clock b")) == ["0:54"]
}
