// The keys, and who has them. They're heard for the whole page, since nothing has the focus once a
// button has gone or been disabled.
//
// - An open dialog has every key.
// - Otherwise Escape and the shortcuts' letters work wherever the focus is.
// - The town has the rest during play, except that a working button with the focus keeps Space,
//   Enter and the arrows.
//
// The town has the focus as a day begins, and after that only `focus_town` gives it back.
import browser
import widgets/shortcuts { Command, Listener }
import ./game
import ./roping

pub type Order = pause | hurry | slide | reclaim_all | whistle | open_guide

const guide = Command { id: Order.open_guide, label: "Open the field guide", keys: "g" }

pub const during_play: List<Command<Order>> = [
  Command { id: :pause, label: "Pause", keys: "p" },
  Command { id: :hurry, label: "Hurry", keys: "h" },
  Command { id: :slide, label: "Slide the rope at the cursor", keys: "s" },
  Command { id: :reclaim_all, label: "Reclaim all rope", keys: "r" },
  Command { id: :whistle, label: "Raise or lower the whistle", keys: "w" },
  guide,
]

var listener = Listener()

pub fn press(event: KeyEvent) {
  if game.is_reading_guide or game.leave.running { return }

  if event.key == "Escape" {
    press_escape(event)
  } else if order_for(event) is some(order) {
    carry_out(order)
  } else if is_for_town(event) {
    press_on_town(event)
  }
}

fn has_focus(selector: Str) -> Bool {
  Window.find(selector, "").any(((_, is_focused)) => is_focused)
}

fn is_for_town(event: KeyEvent) -> Bool {
  if game.phase != :playing or event.ctrl or event.meta or event.alt { return false }

  // A button has no use for Delete.
  event.key is "Backspace" | "Delete" or not has_focus("button:enabled")
}

// Escape drops the rope that's in hand, and lowers the whistle.
fn press_escape(event: KeyEvent) {
  if is_for_town(event) {
    event.prevent_default()
    roping.cancel()
  } else if roping.is_sliding and not event.repeat {
    // A finger can be sliding a rope while a button has the focus.
    roping.cancel()
  }

  if roping.is_whistle_raised and not event.repeat { roping.toggle_whistle() }
}

fn order_for(event: KeyEvent) -> Order? {
  if event.repeat { return none }
  offered = if game.phase == :playing { during_play } else { [guide] }
  @listener.press(event, offered)
}

fn carry_out(order: Order) {
  match order {
    :pause => game.toggle_pause()
    :hurry => game.toggle_hurry()
    :slide => if roping.take_hold() { focus_town() }
    :reclaim_all => roping.reclaim_all()
    :whistle => toggle_whistle()
    :open_guide => game.open_guide()
  }
}

fn press_on_town(event: KeyEvent) {
  stride = if event.shift { 4 } else { 1 }
  match event.key {
    "ArrowLeft" => roping.step_cursor(-stride, 0)
    "ArrowRight" => roping.step_cursor(stride, 0)
    "ArrowUp" => roping.step_cursor(0, -stride)
    "ArrowDown" => roping.step_cursor(0, stride)
    "Enter" => if not event.repeat { roping.act_at_cursor() }
    "Backspace" | "Delete" => roping.reclaim_pointed()
    " " => if not event.repeat { game.toggle_pause() }
    else => return
  }

  event.prevent_default()

  // Using the cursor brings the town into sight, and leaving it then drops a half-laid rope.
  uses_cursor = event.key.starts_with("Arrow") or (event.key == "Enter" and not event.repeat)
  if uses_cursor and not has_focus("#board") { focus_town() }
}

// Once it's raised, Enter has to reach the town, and not the button that was pressed last.
pub fn toggle_whistle() {
  roping.toggle_whistle()
  if roping.is_whistle_raised { focus_town() }
}

// A dialog gives the focus back as it closes. Someone who clicked to open it wants the town next,
// and not that button again.
pub fn return_to_town_after(click: PointerEvent) {
  if click.click_count > 0 { focus_town(prevent_scroll: true) }
}

// There's no town to give it to before a day begins, or at dusk.
fn focus_town(prevent_scroll: Bool = false) {
  board = document.get_element_by_id("board") else return
  board.focus(prevent_scroll: prevent_scroll)
}
