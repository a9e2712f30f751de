// High contrast takes away a star's color, so these go by its shape alone.
import test_tabs { BrowserTab, css, open_tab }
import ./helpers { wait_for_dusk }

with test_tabs

fn shapes(tab: BrowserTab, within: Str) -> Text { tab.texts(css("{within} .star")).join("") }

fn open_with(saved: Str) -> BrowserTab {
  tab = open_tab("/")
  tab.store(:local, "progress", saved)
  tab.reload()
  tab.set_frame_rate(4)
  tab
}

test "a missed star is hollow, on the first screen and in the report" {
  set_time_limit(3m)
  tab = open_with(`{"best":{"monday":2}}`)
  expect shapes(tab, ".week") == "★★☆" + "☆☆☆".repeat(5)
  tab.click(css("#monday"))
  wait_for_dusk(tab)
  expect shapes(tab, ".report") == "☆☆☆"
}
