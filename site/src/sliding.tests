// Sliding a rope on the page, with a mouse, a finger or the keys.
import test_tabs { BrowserTab, wait }
import ./helpers {
  board, click_at, color_at, drag, has_just, has_rope_at, hold, lay, open_on_phone, paused_day,
  point_at, replay_at, swipe, text_of, tick_of, town_of, wait_for_dusk,
}
import ./rules/rope { Rope, rope }

with test_tabs

test "a drag from a rope's middle slides it, with the mouse or a finger" {
  set_time_limit(2m)
  is_touch = each(false, true)
  (width, height) = if is_touch { (360, 740) } else { (1280, 800) }
  tab = paused_day([rope(20, 10, 28, 10)], in_tab: open_on_phone(width, height))
  if is_touch {
    swipe(tab, 24.0, 10.0, 26.0, 13.0)
    tab.finger_up()
  } else {
    drag(tab, 24.0, 10.0, 26.0, 13.0)
  }

  expect has_just(tab, [rope(22, 13, 30, 13)]) and not town_of(tab).has_rope(rope(20, 10, 28, 10))
}

test "a slide goes by the stones where the drag begins and ends, and not by its length" {
  set_time_limit(2m)
  tab = paused_day([rope(20, 10, 28, 10)])
  drag(tab, 24.4, 10.6, 24.6, 13.4)
  expect has_just(tab, [rope(21, 12, 29, 12)])
}

test "the replay has a rope in its old place until it was slid, and in its new place after" {
  set_time_limit(3m)
  tab = paused_day([rope(20, 10, 28, 10)])
  tab.click("Pause")
  wait(500ms)
  drag(tab, 24.0, 10.0, 26.0, 13.0)
  tick = tick_of(tab)
  wait_for_dusk(tab)
  wait(3s)
  expect [tick, tick + 1].map(time => replay_at(tab, time).has_rope_at(24.0, 10.0)) == [true, false]
  expect [tick, tick + 1].map(time => replay_at(tab, time).has_rope_at(26.0, 13.0)) == [false, true]
}

test "a pen's sides follow its top, in the preview too, with no rope to spare" {
  set_time_limit(3m)
  others = List.filled_by(5, i => rope(7, 8 + 3 * i, 14, 8 + 3 * i))
  pen = [rope(20, 18, 20, 10), rope(20, 10, 27, 10), rope(27, 10, 27, 18)].list()
  moved = [rope(20, 18, 21, 8), rope(21, 8, 28, 8), rope(28, 8, 27, 18)].list()
  tab = paused_day(pen + others)
  hold(tab, 24.0, 10.0, 25.0, 8.0)
  expect pen.all(laid => town_of(tab).has_rope(laid))
    and moved.all(laid => town_of(tab).has_rope(laid))
  tab.pointer_up()
  expect has_just(tab, moved + others) and not town_of(tab).has_rope(pen[1])
}

test "a rope that only touches stays behind, and a drag from a post still lays a rope" {
  set_time_limit(2m)
  tab = paused_day([rope(20, 10, 28, 10), rope(24, 16, 24, 10)])
  drag(tab, 22.0, 10.0, 22.0, 7.0)
  expect has_just(tab, [rope(20, 7, 28, 7), rope(24, 16, 24, 10)])
  drag(tab, 28.0, 7.0, 28.0, 13.0)
  expect has_just(tab, [rope(20, 7, 28, 7), rope(24, 16, 24, 10), rope(28, 7, 28, 13)])
}

test "a drag from the middle of a very short rope lays another, from its post" {
  set_time_limit(2m)
  tab = paused_day([rope(20, 10, 22, 10)])
  drag(tab, 21.1, 10.0, 22.0, 16.0)
  expect has_just(tab, [rope(20, 10, 22, 10), rope(22, 10, 22, 16)])
}

test "a slide out of town is refused, one that comes back does nothing, and the edge will do" {
  set_time_limit(2m)
  tab = paused_day([rope(2, 12, 10, 12)])
  for (x, y) in [(3.0, 12.0), (6.0, -1.0)] {
    drag(tab, 6.0, 12.0, x, y)
    expect text_of(tab, "#advice") == "That slide would put a post out of town."
    expect has_just(tab, [rope(2, 12, 10, 12)])
  }

  hold(tab, 6.0, 12.0, 6.0, 15.0)
  point_at(tab, 6.0, 12.0)
  tab.pointer_up()
  expect has_just(tab, [rope(2, 12, 10, 12)])
  expect text_of(tab, "#advice").starts_with("Time has stopped.")

  drag(tab, 6.0, 12.0, 4.0, 12.0)
  expect has_just(tab, [rope(0, 12, 8, 12)])
}

test "a slide that a tied rope can't follow is previewed in red, and refused with the reason" {
  set_time_limit(3m)
  ropes = [rope(20, 10, 28, 10), rope(20, 10, 20, 18), rope(20, 14, 28, 14)]
  tab = paused_day(ropes[..2])
  drag(tab, 28.0, 14.0, 20.0, 14.0)
  for (y, reason) in [
    (5.0, "stretch a tied rope past 12 stones"),
    (18.0, "bring a tied rope's two ends together"),
    (14.0, "leave two ropes on the same two posts"),
  ] {
    hold(tab, 24.0, 10.0, 24.0, y)
    color = color_at(tab, 22.0, y)
    expect color.r - color.g > 60 and text_of(tab, "#advice") == "That slide would {reason}."
    tab.pointer_up()
    expect text_of(tab, "#advice") == "That slide would {reason}." and has_just(tab, ropes)
  }
}

test "Escape or the whistle cancels a drag's slide, and none begins while the whistle is raised" {
  set_time_limit(2m)
  tab = paused_day([rope(20, 10, 28, 10)])
  for key in ["escape", "w"] {
    hold(tab, 24.0, 10.0, 24.0, 14.0)

    // This is beyond the whistle's crosshairs, whose pink would pass for hemp.
    expect has_rope_at(tab, 20.5, 14.0)
    tab.press(key)
    tab.pointer_up()
    expect has_just(tab, [rope(20, 10, 28, 10)]) and not has_rope_at(tab, 20.5, 14.0)
  }

  drag(tab, 24.0, 10.0, 24.0, 20.0)
  expect text_of(tab, "#whistle") == "Whistle 4" and has_just(tab, [rope(20, 10, 28, 10)])
}

test "reclaiming any rope cancels a drag's slide, and letting go then does nothing" {
  set_time_limit(2m)
  (key, left) = each(("delete", [rope(20, 10, 28, 10)].list()), ("r", List<Rope>()))
  tab = paused_day([rope(20, 10, 28, 10), rope(24, 14, 24, 20)])
  hold(tab, 24.0, 10.0, 24.0, 17.0)
  tab.press(key)
  expect not has_rope_at(tab, 22.0, 17.0)
  point_at(tab, 24.0, 10.0)
  tab.pointer_up()
  expect has_just(tab, left) and text_of(tab, "#advice").starts_with("Time has stopped.")
}

test "a finger's slide ignores a second finger, and is cancelled by Escape or an interruption" {
  set_time_limit(2m)
  tab = paused_day([rope(20, 10, 28, 10)])
  swipe(tab, 24.0, 10.0, 24.0, 14.0)
  tab.cancel_touch()
  tab.focus("Hurry")
  swipe(tab, 24.0, 10.0, 24.0, 14.0)
  tab.press("escape")
  tab.finger_up()
  expect has_just(tab, [rope(20, 10, 28, 10)])

  swipe(tab, 24.0, 10.0, 24.0, 14.0)
  tab.finger_down(board, 10.0, 10.0, finger: 2)
  tab.finger_move(board, 90.0, 90.0, finger: 2)
  tab.finger_up(finger: 2)
  tab.finger_up()
  expect has_just(tab, [rope(20, 14, 28, 14)])
}

fn press(tab: BrowserTab, keys: [Str]) {
  for key in keys { tab.press(key) }
}

// The keys lay a rope from (20, 10) to (28, 10), and leave the cursor on (24, 10).
fn cursor_on_a_rope() -> BrowserTab {
  tab = paused_day()
  tab.focus(board)
  press(tab, ["shift+left", "shift+up", "up", "up", "enter", "shift+right", "shift+right", "enter"])
  tab.press("shift+left")
  tab
}

fn is_held(tab: BrowserTab) -> Bool {
  text_of(tab, "#advice") == "The arrows slide the rope. Enter lets go, and Escape cancels."
}

test "S takes hold, the arrows move the rope, and Enter lets go, while Escape or W cancels" {
  set_time_limit(2m)
  (key, left) = each(
    ("enter", rope(21, 12, 29, 12)),
    ("escape", rope(20, 10, 28, 10)),
    ("w", rope(20, 10, 28, 10)),
  )

  tab = cursor_on_a_rope()
  press(tab, ["s", "down", "down", "right"])
  expect is_held(tab) and has_rope_at(tab, 23.0, 12.0)
  tab.press(key)
  expect not is_held(tab)

  // The whistle's earshot would tint the posts.
  if key == "w" { tab.press("w") }
  expect has_just(tab, [left])
  expect town_of(tab).has_rope(rope(21, 12, 29, 12)) == (key == "enter")
}

test "S takes hold of nothing on clear ground, or while the whistle is raised" {
  set_time_limit(2m)
  tab = cursor_on_a_rope()
  press(tab, ["w", "s"])
  expect text_of(tab, "#advice").starts_with("Choose an open stone")
  press(tab, ["w", "shift+down", "shift+down", "down", "down", "s"])
  expect text_of(tab, "#advice") == "Put the cursor on a rope, and S will take hold of it."

  // So Enter ties a rope as usual.
  press(tab, ["down", "enter", "shift+right", "enter"])
  expect has_just(tab, [rope(20, 10, 28, 10), rope(24, 21, 28, 21)])
}

test "the keys slide a very short rope by its post, wherever the focus was" {
  set_time_limit(2m)
  tab = paused_day([rope(20, 10, 21, 10)])
  tab.focus("Hurry")

  // The cursor is drawn to the post from here, though a click wouldn't reach the rope.
  point_at(tab, 22.1, 10.0)
  press(tab, ["s", "shift+down", "s", "left", "enter"])
  expect has_just(tab, [rope(19, 14, 20, 14)])
}

test "S drops a half-laid rope, and a refusal by the keys lets go" {
  set_time_limit(2m)
  tab = cursor_on_a_rope()
  press(tab, ["shift+down", "enter", "shift+up", "s"])
  for _ in 0..5 { tab.press("shift+right") }
  tab.press("enter")
  expect text_of(tab, "#advice") == "That slide would put a post out of town."
  press(tab, ["shift+left", "enter"])
  expect has_just(tab, [rope(20, 10, 28, 10)])
}

test "a mouse that passes by leaves the keys' slide alone" {
  set_time_limit(2m)
  tab = cursor_on_a_rope()
  press(tab, ["s", "down"])
  point_at(tab, 10.0, 20.0)
  tab.hover("Hurry")
  press(tab, ["down", "enter"])
  expect has_just(tab, [rope(20, 12, 28, 12)])
}

type Reclaiming = click | delete | key | button

test "reclaiming a rope in any way cancels the keys' slide" {
  set_time_limit(3m)
  tab = cursor_on_a_rope()
  lay(tab, [rope(20, 14, 28, 14)])
  point_at(tab, 24.0, 10.0)
  press(tab, ["s", "shift+down"])
  expect text_of(tab, "#advice") == "That slide would leave two ropes on the same two posts."
  way = each(Reclaiming.all)
  match way {
    :click => click_at(tab, 24.0, 14.0)
    :delete => tab.press("delete")
    :key => tab.press("r")
    :button => tab.click("Reclaim all")
  }

  expect text_of(tab, "#advice").starts_with("Time has stopped.")
  tab.press_in(board, "enter")
  expect has_just(tab, if way is :click | :delete { [rope(20, 10, 28, 10)] } else { [] })
}

test "a rope that's held at dusk stays where it was, and isn't in hand the next morning" {
  set_time_limit(3m)
  tab = cursor_on_a_rope()
  press(tab, ["p", "h", "s", "shift+down"])
  wait(26s)
  expect replay_at(tab, 780).has_rope_at(24.0, 10.0)
    and not replay_at(tab, 780).has_rope_at(24.0, 14.0)
  tab.click("Try again")
  expect not is_held(tab) and not has_rope_at(tab, 22.0, 14.0)
}
