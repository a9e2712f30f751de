import random
import test_tabs { BrowserTab, css, wait }
import ./helpers { begin_monday, board, drag, has_just, open_page, point_at, spare, swipe, text_of }
import ./rules/rope { rope }
import ./rules/visit { Color }

with test_tabs

fn is_paused(tab: BrowserTab) -> Bool { tab.count(css("#board.paused")) == 1 }

// On a test's Monday, the first visitor is a cone.
fn with_a_rope_and_a_visitor() -> BrowserTab {
  tab = begin_monday()
  drag(tab, 20.0, 10.0, 28.0, 10.0)
  wait(4250ms)
  tab
}

test "after a click on any name, Delete reclaims and Space pauses" {
  set_time_limit(2m)
  tab = with_a_rope_and_a_visitor()
  tab.click(each("Cone", "Ring"))
  point_at(tab, 24.0, 10.0)
  for key in ["delete", "space"] { tab.press(key) }
  expect spare(tab) == "8 of 8 ropes" and is_paused(tab)
}

test "after a click on Hurry or Pause, Delete reclaims the rope that's lit up" {
  set_time_limit(2m)
  tab = begin_monday()
  for button in ["Hurry", "Pause"] {
    drag(tab, 20.0, 10.0, 28.0, 10.0)
    tab.click(button)
    point_at(tab, 24.0, 10.0)
    expect spare(tab) == "7 of 8 ropes"
    tab.press("delete")
    expect spare(tab) == "8 of 8 ropes"
  }
}

test "a key that gives a name does nothing more, even if it's held, and the next ones lay a rope" {
  set_time_limit(3m)
  (tabs, key, caption) = each(
    (6, "enter", "Named!"),
    (4, "enter", "Not a finger."),
    (6, "space", "Named!"),
    (4, "space", "Not a finger."),
  )

  tab = begin_monday()
  wait(4250ms)
  for _ in 0..tabs { tab.press("tab") }
  tab.key_down(key)
  for _ in 0..3 { tab.key_repeat(key) }
  tab.key_up(key)
  expect text_of(tab, ".coral .caption").starts_with(caption) and not is_paused(tab)

  for next in ["left", "enter", "right", "enter", "shift+down"] { tab.press(next) }
  expect has_just(tab, [rope(23, 16, 24, 16)])
}

type Loss = visitor_leaves | all_reclaimed | whistle_blown | guide_closed | stayed

test "the keys act on the town when the control that had them goes away or is disabled" {
  set_time_limit(4m)
  tab = with_a_rope_and_a_visitor()
  match each(Loss.all) {
    :visitor_leaves => {
      tab.press("h")
      tab.focus("Cone")
      wait(8500ms)
      expect tab.count(css(".coral button")) == 0
    }
    :all_reclaimed => tab.press_in("Reclaim all", "enter")
    :whistle_blown => {
      tab.press("w")
      tab.focus("Whistle")
      swipe(tab, 10.0, 16.0, 12.0, 20.0)
      tab.finger_up()
      expect tab.is_disabled(css("#whistle"))
    }
    :guide_closed => for button in ["Field guide", "Close"] { tab.click(button) }
    :stayed => for button in ["The week", "Stay"] { tab.click(button) }
  }

  tab.press("space")
  expect is_paused(tab)
}

test "Enter and Space press a button that's been tabbed to, and leave the town alone" {
  set_time_limit(2m)
  tab = begin_monday()
  for key in ["tab", "tab", "enter"] { tab.press(key) }
  expect text_of(tab, ".toolbar [aria-pressed=true]") == "Hurry"

  // A look at the field guide doesn't lose the place.
  for key in ["g", "escape", "space"] { tab.press(key) }
  expect text_of(tab, ".toolbar [aria-pressed=true]") == ""
  for key in ["right", "enter"] { tab.press_in(board, key) }
  expect spare(tab) == "8 of 8 ropes"
}

// Every button that can be pressed now, and some places that take no focus.
fn targets(tab: BrowserTab) -> List<Text> {
  groups = Color.all.map(color => ".{color.name}") + [".toolbar", "nav"]
  buttons = groups.flat_map(group => {
    selector = "{group} button:enabled"
    tab.texts(css(selector)).map(title => css(selector, text: title))
  })

  buttons + [css("h1"), css("#advice")]
}

// Nothing that's pressed behind a dialog may show, wherever Tab has taken the focus.
fn expect_deaf(tab: BrowserTab) {
  shown = ".tally dd, #spare, .toolbar [aria-pressed=true], #advice"
  before = text_of(tab, shown)
  for _ in 0..3 {
    for key in ["tab", "delete", "r", "p", "w", "left"] { tab.press(key) }
    expect text_of(tab, shown) == before
  }
}

// A tab is slow to open, so this draws one long run. Each round starts with a rope out.
test "whatever was pressed last, Delete reclaims, and a button or the town has the other keys" {
  set_time_limit(8m)
  tab = open_page()
  tab.click(css("#saturday"))
  wait(4s)
  var rng = random.new(1), unfocused = 0
  for _ in 0..40 {
    drag(tab, 20.0, 10.0, 28.0, 10.0)
    for _ in 0..=rng.below(2) {
      target = rng.choice(targets(tab)) else panic("there's always the title")
      if rng.below(2) == 0 or not target.contains("button") {
        tab.click(target)
      } else {
        tab.press_in(target, if rng.below(2) == 0 { "enter" } else { "space" })
      }

      if tab.count(css("dialog")) > 0 { expect_deaf(tab) }

      // This closes a dialog or lowers the whistle.
      tab.press("escape")
      wait(500ms)
    }

    point_at(tab, 24.0, 10.0)
    tab.press("delete")
    expect spare(tab) == "8 of 8 ropes"
    if tab.count(css("button:focus:enabled")) > 0 { continue }
    if not tab.is_focused(board) { unfocused += 1 }

    was_paused = is_paused(tab)
    for key in ["space", "enter", "down", "enter"] { tab.press(key) }
    expect is_paused(tab) != was_paused and spare(tab) == "7 of 8 ropes"
    tab.press("r")
  }

  expect unfocused >= 10
}
