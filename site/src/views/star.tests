// High contrast takes away a star's color, so these go by its shape alone.
import test_tabs { BrowserTab, css, wait }
import ../helpers { dawn_of, open_with_saved, tick_of, wait_for_dusk }
import ../rules/visit { color_of }
import ../rules/week { Weekday }

with test_tabs

fn shapes(tab: BrowserTab, within: Str) -> Text { tab.texts(css("{within} .star")).join("") }

test "a missed star is hollow, on the first screen and in the report" {
  set_time_limit(3m)
  tab = open_with_saved(`{"best":{"monday":2}}`)
  expect shapes(tab, ".week") == "★★☆" + "☆☆☆".repeat(5)
  tab.click(css("#monday"))
  wait_for_dusk(tab)
  expect shapes(tab, ".report") == "☆☆☆"
}

// Wherever a star is shown, it's solid if it was earned and hollow if not.
fn expect_true_shapes(tab: BrowserTab, earned: Int, missed: Int) {
  expect tab.texts(css(".star.earned")) == List.filled(earned, "★")
  expect tab.texts(css(".star:not(.earned)")) == List.filled(missed, "☆")
  expect tab.texts(css("main"))[0].split_text("★").list().size == earned + 1
}

test "whatever has been saved or earned, the page has as many solid stars as that and no more" {
  set_time_limit(4m)
  shift = each(0, 2)
  counts = Weekday.all.map(weekday => (Int(weekday) + shift) % 4)
  entries = Weekday.all.map(weekday => "\"{weekday.name}\":{counts[Int(weekday)]}")
  tab = open_with_saved("\{\"best\":\{{entries.join(",")}}}")
  expect_true_shapes(tab, counts.sum(), 18 - counts.sum())

  tab.click(css("#monday"))
  tab.press("h")
  visits = dawn_of(tab, :monday).visits
  for i, visit in if shift == 0 { visits } else { [] } {
    while tick_of(tab) < visit.visitor.arrival { wait(1s) }
    tab.click(css(".{color_of(i).name} button", text: visit.visitor.solid.title))
  }

  tab.press("h")
  wait_for_dusk(tab)
  if shift == 0 { expect_true_shapes(tab, 1, 2) } else { expect_true_shapes(tab, 0, 3) }
}
