import test_tabs { css, open_tab, role, wait }
import ../helpers { begin_monday, drag, spare, text_of }

with test_tabs

test "the guide lists the day's solids, and time waits while it's open" {
  tab = begin_monday()
  tab.press("g")
  expect text_of(tab, ".species b") == "Finger | Sphere | Cone | Ring"
  wait(3s)
  tab.press("escape")
  expect text_of(tab, "#clock b") == "1:05"
  wait(1500ms)
  expect text_of(tab, "#clock b") == "1:04"
}

test "halfway along a ring's filmstrip there are two circles, with nothing between them" {
  tab = open_tab("/")
  tab.click("Field guide")
  expect tab.count(css(".species li")) == 12

  strip = role(:img, "The slices of a ring, in order")
  size = tab.bounding_box(strip).height
  opacities = [-4.0, 0.0, 4.0].map(x => tab.color_at(strip, size * (4.5 + x / 13.0), size / 2.0).a)
  expect opacities == [255, 0, 255]
}

test "the shortcuts that the guide lists work" {
  tab = begin_monday()
  drag(tab, 20.0, 12.0, 26.0, 12.0)
  for key in ["r", "p", "h"] { tab.press(key) }
  expect spare(tab) == "8 of 8 ropes"
  expect text_of(tab, ".toolbar [aria-pressed=true]") == "Hurry | Pause"
  tab.press("space")
  expect text_of(tab, ".toolbar [aria-pressed=true]") == "Hurry"
}

test "the guide gives both halves of the rule for the star for safety" {
  tab = open_tab("/")
  tab.click("Field guide")
  expect tab.has_text(
    css(".guide"),
    "at most half as many lifted away, and at least three quarters as many errands run",
  )
}

test "the first screen and the guide explain roaming and the whistle" {
  tab = open_tab("/")
  expect tab.has_text(css(".welcome"), "From Tuesday on, they roam.")
  expect tab.has_text(css(".welcome"), "Whistle to call people clear")
  tab.click("Field guide")
  for words in ["travel 6 to 10 stones", "within five stones", "Raise or lower the whistle"] {
    expect tab.has_text(css(".guide"), words)
  }
}

test "the first screen and the guide explain sliding" {
  tab = open_tab("/")
  expect tab.has_text(css(".welcome"), "to slide along or take back")
  tab.click("Field guide")
  for words in ["Drag a rope by its middle", "S takes hold", "may slide only by the keys"] {
    expect tab.has_text(css(".guide"), words)
  }
}
