import test_tabs { css, wait }
import ./helpers { begin_monday }

with test_tabs

test "the clock counts down to dusk, stops for a pause, and runs three times as fast in a hurry" {
  tab = begin_monday()
  expect tab.texts(css("#clock b")) == ["1:05"]
  wait(5500ms)
  expect tab.texts(css("#clock b")) == ["1:00"]

  tab.click("Pause")
  wait(5s)
  expect tab.texts(css("#clock b")) == ["1:00"]

  tab.click("Pause")
  tab.click("Hurry")
  wait(2s)
  expect tab.texts(css("#clock b")) == ["0:54"]
}
