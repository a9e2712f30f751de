import random
import test_tabs { css, wait }
import ./helpers {
  begin_monday, board, click_at, color_at, drag, has_rope_at, lay, paused_day, pixels, point_at,
  spare, text_of,
}
import ./rules/rope { Ropes, rope }

with test_tabs

test "a drag lays a rope, and a click takes it back" {
  tab = paused_day()
  drag(tab, 20.0, 12.0, 26.0, 12.0)
  expect spare(tab) == "7 of 8 ropes"
  expect has_rope_at(tab, 23.0, 12.0) and not has_rope_at(tab, 23.0, 13.0)

  click_at(tab, 23.0, 12.3)
  expect spare(tab) == "8 of 8 ropes" and not has_rope_at(tab, 23.0, 12.0)
}

test "a click on a short rope that lies along a fence leaves the fence up" {
  set_time_limit(2m)
  tab = paused_day()
  drag(tab, 18.0, 12.0, 29.0, 12.0)

  // A drag from there would slide the fence.
  for x in [22.0, 25.0] {
    point_at(tab, x, 12.0)
    tab.press("enter")
  }

  click_at(tab, 23.5, 12.0)
  expect spare(tab) == "7 of 8 ropes" and has_rope_at(tab, 20.0, 12.0)
}

test "a rope stops at its full length, however far it's dragged" {
  tab = paused_day()
  drag(tab, 10.0, 12.0, 40.0, 12.0)
  expect has_rope_at(tab, 21.0, 12.0) and not has_rope_at(tab, 23.0, 12.0)
}

test "a rope that starts near a post is tied to it" {
  tab = paused_day()
  drag(tab, 20.0, 12.0, 26.0, 12.0)
  drag(tab, 26.9, 12.0, 26.0, 18.0)
  expect spare(tab) == "6 of 8 ropes" and has_rope_at(tab, 26.0, 13.0)
}

test "there's no ninth rope, until all eight are reclaimed" {
  set_time_limit(2m)
  tab = paused_day()
  expect tab.is_disabled("Reclaim all")
  for i in 0..9 {
    drag(tab, 20.0, 6.0 + 2.0 * F64(i), 26.0, 6.0 + 2.0 * F64(i))
  }

  expect spare(tab) == "0 of 8 ropes"
  expect text_of(tab, "#advice") == "All your rope is out. Click a rope to take it back."
  expect has_rope_at(tab, 23.0, 20.0) and not has_rope_at(tab, 23.0, 22.0)

  tab.click("Reclaim all")
  expect spare(tab) == "8 of 8 ropes" and not has_rope_at(tab, 23.0, 20.0)
}

test "a rope laid twice, a click on bare ground and a drag that comes back cost nothing" {
  tab = paused_day()
  drag(tab, 20.0, 12.0, 26.0, 12.0)
  drag(tab, 26.0, 12.0, 20.0, 12.0)
  expect text_of(tab, "#advice") == "There's a rope there already."
  click_at(tab, 10.0, 20.0)
  expect text_of(tab, "#advice") == "Drag to lay a rope, or click one to take it back."

  point_at(tab, 20.0, 12.0)
  tab.pointer_down()
  point_at(tab, 20.0, 18.0)
  point_at(tab, 20.0, 12.0)
  tab.pointer_up()
  expect spare(tab) == "7 of 8 ropes"
}

test "Escape drops a rope that's being dragged" {
  tab = paused_day()
  point_at(tab, 20.0, 12.0)
  tab.pointer_down()
  point_at(tab, 26.0, 12.0)
  expect has_rope_at(tab, 23.0, 12.0)
  tab.press("escape")
  tab.pointer_up()
  expect spare(tab) == "8 of 8 ropes" and not has_rope_at(tab, 23.0, 12.0)
}

test "a second finger doesn't disturb the first, and an interrupted touch lays nothing" {
  tab = paused_day()
  ((x, y), (to_x, other_y)) = (pixels(tab, 20.0, 12.0), pixels(tab, 26.0, 20.0))
  tab.finger_down(board, x, y)
  tab.finger_move(board, to_x, y)
  tab.finger_down(board, x, other_y, finger: 2)
  tab.finger_up(finger: 2)
  tab.finger_up()
  expect spare(tab) == "7 of 8 ropes" and has_rope_at(tab, 23.0, 12.0)

  tab.finger_down(board, x, other_y)
  tab.finger_move(board, to_x, other_y)
  tab.cancel_touch()
  expect spare(tab) == "7 of 8 ropes" and not has_rope_at(tab, 23.0, 20.0)
}

test "the keys lay a rope from the middle of town, and take it back" {
  tab = paused_day()
  tab.focus(board)
  for key in ["enter", "shift+up", "up", "enter"] { tab.press(key) }
  expect spare(tab) == "7 of 8 ropes" and has_rope_at(tab, 24.0, 12.0)

  for key in ["down", "delete"] { tab.press(key) }
  expect spare(tab) == "8 of 8 ropes"
}

test "Delete takes back the rope that the keys have just laid" {
  set_time_limit(2m)
  tab = paused_day()
  tab.focus(board)
  for key in ["enter", "shift+up", "enter"] { tab.press(key) }
  expect spare(tab) == "7 of 8 ropes"
  tab.press("delete")
  expect spare(tab) == "8 of 8 ropes"
}

type Keystroke = left | right | enter | delete | escape | tab_away_and_back

// A tab is slow to open, so this draws one long run of keys.
test "whatever was pressed before, the keys act on the stone that the cursor is on" {
  set_time_limit(8m)
  tab = paused_day()
  tab.focus(board)
  tab.press("right")

  var ropes = Ropes(), at = Stone { x: 25, y: 16 }, tied: Stone? = none, rng = random.new(1)
  var reclaimed = 0
  for _ in 0..400 {
    keystroke = Keystroke.all[rng.below(Keystroke.all.size)]
    if keystroke == :tab_away_and_back {
      for key in ["tab", "shift+tab"] { tab.press(key) }
    } else {
      tab.press(keystroke.name)
    }

    match keystroke {
      :left => at.x = max(at.x - 1, 0)
      :right => at.x = min(at.x + 1, 47)
      :escape | :tab_away_and_back => tied = none
      :delete => if tied is none and ropes.nearest(center_of(at), 0.1) is some(rope) {
        ropes.reclaim(rope)
        reclaimed += 1
      }
      :enter => if tied.take() is some(from) {
        if stretch(from, at) is some(rope) { _ = ropes.lay(rope) }
      } else {
        tied = at
      }
    }

    expect spare(tab) == "{ropes.spare} of 8 ropes"
  }

  expect reclaimed >= 5
}

test "ropes right across town leave people stuck, until one is taken back" {
  tab = begin_monday()
  for y in [0.0, 12.0, 24.0] { drag(tab, 25.0, y, 25.0, min(y + 12.0, 31.0)) }
  wait(3s)
  expect text_of(tab, "#advice").ends_with("citizens have no way through.")
  click_at(tab, 25.0, 18.0)
  expect text_of(tab, "#advice")
    == "New today: finger, sphere, cone, ring. The field guide shows their slices."
}

test "a rope under the pointer leaves no trace when all are reclaimed by a key" {
  tab = paused_day()
  bare = color_at(tab, 23.0, 12.0)
  drag(tab, 20.0, 12.0, 26.0, 12.0)
  point_at(tab, 21.6, 12.0)
  expect tab.count(css(".over-rope")) == 1
  tab.press("r")
  expect tab.count(css(".over-rope")) == 0 and color_at(tab, 23.0, 12.0) == bare
}

test "a right click, Ctrl+Delete and Alt+Delete leave a rope out, and Backspace reclaims it" {
  set_time_limit(2m)
  tab = paused_day([rope(20, 16, 28, 16)])
  point_at(tab, 24.0, 16.0)
  tab.right_click(board)
  expect spare(tab) == "7 of 8 ropes"
  for key in ["ctrl+delete", "alt+delete"] {
    tab.press(key)
    expect spare(tab) == "7 of 8 ropes" and tab.count(css(".over-rope")) == 1
  }

  tab.press("backspace")
  expect spare(tab) == "8 of 8 ropes"
}

test "a held Delete repeats, and Delete reclaims nothing while a rope is half laid" {
  set_time_limit(2m)
  tab = paused_day([rope(24, 16, 24, 8), rope(24, 16, 30, 16), rope(24, 16, 18, 16)])
  expect spare(tab) == "5 of 8 ropes"
  point_at(tab, 24.0, 16.0)
  tab.key_down("delete")
  for _ in 0..2 { tab.key_repeat("delete") }
  tab.key_up("delete")
  expect spare(tab) == "8 of 8 ropes"

  lay(tab, [rope(20, 10, 28, 10)])
  point_at(tab, 24.0, 12.0)
  for key in ["enter", "up", "up", "delete"] { tab.press(key) }
  expect spare(tab) == "7 of 8 ropes"
  tab.press("enter")
  expect spare(tab) == "6 of 8 ropes"
}
