// Whether a press on the town is a click or a drag, and what a short drag does.
import test_tabs { BrowserTab }
import ./helpers { board, drag, open_on_phone, pixels, point_at }
import ./rules/rope { Rope, rope }
import ./sliding { has_just, hold, lay, swipe }

with test_tabs

fn town_of(width: Int, height: Int, ropes: [Rope]) -> BrowserTab {
  tab = open_on_phone(width, height)
  tab.click("Begin Monday")
  tab.click("Pause")
  lay(tab, ropes)
  tab
}

test "a finger's nudge of one stone slides a rope, and a tap that wobbles reclaims it" {
  set_time_limit(2m)
  (width, height) = each((1280, 800), (360, 740))
  tab = town_of(width, height, [rope(20, 10, 28, 10)])
  swipe(tab, 24.0, 10.0, 24.0, 11.0)
  tab.finger_up()
  expect has_just(tab, [rope(20, 11, 28, 11)])

  (x, y) = pixels(tab, 24.0, 11.0)
  tab.finger_down(board, x, y)
  tab.finger_move(board, x, y + 4.0)
  tab.finger_up()
  expect has_just(tab, [])
}

test "a mouse's nudge slides a rope if it reaches the next stone, and otherwise leaves it" {
  set_time_limit(2m)
  tab = town_of(1280, 800, [rope(20, 10, 28, 10)])
  drag(tab, 24.0, 10.0, 24.0, 10.4)
  expect has_just(tab, [rope(20, 10, 28, 10)])
  drag(tab, 24.0, 10.0, 24.0, 10.8)
  expect has_just(tab, [rope(20, 11, 28, 11)])
}

test "a finger closes a gap of one stone in a fence" {
  set_time_limit(2m)
  (width, height) = each((1280, 800), (360, 740))
  fence = [rope(20, 10, 28, 10), rope(38, 10, 30, 10)].list()
  tab = town_of(width, height, fence)
  swipe(tab, 28.2, 10.0, 29.8, 10.0)
  tab.finger_up()
  expect has_just(tab, fence + [rope(28, 10, 30, 10)])
}

test "a drag of one stone from a post lays a rope, and one that comes back does nothing" {
  set_time_limit(2m)
  (width, height, is_touch) = each((1280, 800, false), (1280, 800, true), (360, 740, true))
  tab = town_of(width, height, [rope(20, 10, 28, 10)])
  if is_touch {
    swipe(tab, 28.0, 10.0, 29.0, 10.0)
    tab.finger_up()
    swipe(tab, 20.0, 10.0, 20.0, 14.0)
    (x, y) = pixels(tab, 20.0, 10.0)
    tab.finger_move(board, x, y)
    tab.finger_up()
  } else {
    drag(tab, 28.0, 10.0, 29.0, 10.0)
    hold(tab, 20.0, 10.0, 20.0, 14.0)
    point_at(tab, 20.0, 10.0)
    tab.pointer_up()
  }

  expect has_just(tab, [rope(20, 10, 28, 10), rope(28, 10, 29, 10)])
}
