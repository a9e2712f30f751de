import test_tabs { css }
import ../helpers { open_on_phone, open_page, was_blown, windows }

with test_tabs

test "the tools are in one row in a window of any shape, with room for the countdown" {
  set_time_limit(3m)
  tab = if each(true, false) { open_on_phone(360, 740) } else { open_page() }
  tab.click("Begin Monday")
  for key in ["p", "w", "enter"] { tab.press(key) }
  expect was_blown(tab)
  misfits = (windows + [(1366, 620)]).filter(((width, height)) => {
    tab.resize(width, height)
    rows = tab.bounding_boxes(css(".toolbar button")).map(box => box.y)
    rows.min() != rows.max() or tab.overflows_horizontally(css("#whistle"))
  })

  expect misfits == []
}

test "all of the Pause button is on a phone's screen" {
  set_time_limit(2m)
  tab = open_on_phone(360, 640)
  tab.click("Begin Monday")
  box = tab.bounding_box("Pause")
  expect box.x + box.width <= 360.0
}
