import test_tabs { BrowserTab, becomes_true, css, open_tab, wait }
import ./helpers {
  begin_monday, board, open_on_phone, open_page, open_with_saved, wait_for_dusk, windows,
}

with test_tabs

test "the clock counts down to dusk, stops for a pause, and runs three times as fast in a hurry" {
  tab = begin_monday()
  expect tab.texts(css("#clock b")) == ["1:05"]
  wait(5500ms)
  expect tab.texts(css("#clock b")) == ["1:00"]

  tab.click("Pause")
  wait(5s)
  expect tab.texts(css("#clock b")) == ["1:00"]

  tab.click("Pause")
  tab.click("Hurry")
  wait(2s)
  expect tab.texts(css("#clock b")) == ["0:54"]
}

fn stars(tab: BrowserTab, day: Str) -> Text? { tab.attribute(css("#{day} .stars"), "aria-label") }

test "stars are kept after a reload, and the next day is offered" {
  set_time_limit(3m)
  tab = begin_monday()
  for (seconds, name) in [(5, "Cone"), (25, "Sphere"), (17, "Finger")] {
    wait(1s * seconds)
    tab.click(name)
  }

  wait_for_dusk(tab)
  tab.reload()
  expect stars(tab, "monday") == "1 of 3 stars" and stars(tab, "tuesday") == "0 of 3 stars"
  expect tab.count(css(".star.earned")) == 1 and tab.is_visible("Begin Tuesday")
}

test "a day that's left halfway isn't recorded" {
  tab = begin_monday()
  tab.click("The week")
  tab.click("Leave")
  expect tab.is_visible("Begin Monday")
  tab.click(css("#saturday"))
  expect tab.texts(css("#clock dt, #clock b")) == ["Saturday", "1:39"]
}

test "saved progress that makes no sense is ignored" {
  tab = open_tab("/")
  tab.store(:local, "progress", `{"best":{"monday":2}}`)
  tab.reload()
  expect stars(tab, "monday") == "2 of 3 stars"
  tab.store(:local, "progress", `{"best":{"monday":7}}`)
  tab.reload()
  expect stars(tab, "monday") == "0 of 3 stars"
}

test "if one day's saved stars make no sense, every day starts again with none" {
  tab = open_with_saved(`{"best":{"monday":3,"tuesday":9}}`)
  expect tab.count(css(".star")) == 18 and tab.count(css(".star.earned")) == 0
  expect tab.is_visible("Begin Monday")
}

const style_sheet: [u8] = embed "../style.css"

// Stet says that a save failed in a notice of its own, which is outside <main> and has its own
// colors. A page test can't read the color of markup, so this reads the rules.
test "no rule for a bare button colors those outside the game" {
  rules = style_sheet.utf8_lossy().lines().filter(line => line.trim().starts_with("button"))
  expect rules == []
}

test "a day ends as usual when its stars can't be saved, and the warden is told" {
  set_time_limit(3m)
  tab = begin_monday()
  tab.set_storage_full(true)
  wait_for_dusk(tab)
  expect tab.is_visible("Your changes couldn't be saved on this device.")
  tab.click("Dismiss")
  expect not tab.is_visible("Your changes couldn't be saved on this device.")
}

test "sound stays off after a reload" {
  tab = open_tab("/")
  tab.click("Turn sound off")
  tab.reload()
  expect tab.is_visible("Turn sound on")
}

test "the busiest day fits a phone, and can be left while its last visitor is passing" {
  set_time_limit(3m)
  tab = open_page()
  tab.resize(360, 740)
  expect not tab.overflows_horizontally(css("html"))
  tab.click(css("#saturday"))
  tab.click("Hurry")
  wait(29s)
  expect tab.count(css(".choices")) == 3
  expect not tab.overflows_horizontally(css("html"))
  tab.click("The week")
  tab.click("Leave")
  wait(1s)
  expect tab.is_visible("Begin Monday")
}

test "a phone on its side has the whole town in sight, with the cards beside it" {
  set_time_limit(2m)
  tab = open_on_phone(800, 360)
  tab.click("Begin Monday")
  (town, card) = (tab.bounding_box(board), tab.bounding_box(css(".visitor-card.coral")))
  expect town.height <= 360.0
  expect card.x >= town.x + town.width
}

fn misfits(tab: BrowserTab) -> List<Text> {
  var found = List<Text>()
  for (width, height) in windows {
    tab.resize(width, height)
    if tab.overflows_horizontally(css("html")) { found.push("too wide for {width}x{height}") }

    // The town takes a finger's drags for itself, so there has to be room beside it to scroll by.
    town = tab.bounding_box(css(".stage canvas"))
    if max(F64(width) - town.width, F64(height) - town.height) < 44.0 {
      found.push("all town at {width}x{height}")
    }
  }

  found
}

test "every screen fits a window of any shape" {
  set_time_limit(4m)
  tab = if each(true, false) { open_on_phone(360, 640) } else { open_page() }
  expect misfits(tab) == []
  tab.click(css("#wednesday"))
  tab.click("Hurry")
  wait(5s)
  expect misfits(tab) == []
  expect becomes_true(30s, () => tab.count(css(".report")) == 1)
  expect misfits(tab) == []
}

test "nothing that's clicked or pressed at random breaks the page" {
  set_time_limit(3m)
  tab = begin_monday()
  wait(5s)
  tab.run_random_steps(40)
}
