// The keys. They're heard for the whole page, since nothing has the focus once a button has gone
// or been disabled.
import widgets/shortcuts { Command, Listener }
import ./game
import ./roping

pub type Order = pause | hurry | slide | reclaim_all | whistle | open_guide

const guide = Command { id: Order.open_guide, label: "Open the field guide", keys: "g" }

pub const during_play: List<Command<Order>> = [
  Command { id: :pause, label: "Pause", keys: "p" },
  Command { id: :hurry, label: "Hurry", keys: "h" },
  Command { id: :slide, label: "Slide the rope at the cursor", keys: "s" },
  Command { id: :reclaim_all, label: "Reclaim all rope", keys: "r" },
  Command { id: :whistle, label: "Raise or lower the whistle", keys: "w" },
  guide,
]

var listener = Listener()

pub fn press(event: KeyEvent) {
  if game.is_reading_guide or game.leave.running { return }
  if game.phase == :playing { press_on_town(event) }
  if event.repeat { return }
  if event.key == "Escape" and game.phase == :playing and roping.is_whistle_raised {
    return roping.toggle_whistle()
  }

  // A finger can be sliding a rope while something else has the focus.
  if event.key == "Escape" {
    return if roping.is_sliding { roping.cancel() }
  }

  offered = if game.phase == :playing { during_play } else { [guide] }
  match @listener.press(event, offered) else return {
    :pause => game.toggle_pause()
    :hurry => game.toggle_hurry()
    :slide => roping.take_hold()
    :reclaim_all => roping.reclaim_all()
    :whistle => roping.toggle_whistle()
    :open_guide => game.open_guide()
  }
}

fn has_focus(selector: Str) -> Bool {
  Window.find(selector, "").any(((_, is_focused)) => is_focused)
}

fn press_on_town(event: KeyEvent) {
  if event.ctrl or event.meta or event.alt { return }

  // A button has no use for Delete, but keeps the other keys.
  is_delete = event.key is "Backspace" | "Delete"
  if not is_delete and has_focus("button:enabled") { return }

  stride = if event.shift { 4 } else { 1 }
  match event.key {
    "ArrowLeft" => roping.step_cursor(-stride, 0)
    "ArrowRight" => roping.step_cursor(stride, 0)
    "ArrowUp" => roping.step_cursor(0, -stride)
    "ArrowDown" => roping.step_cursor(0, stride)
    "Enter" => if not event.repeat { roping.act_at_cursor() }
    "Backspace" | "Delete" => roping.reclaim_pointed()
    "Escape" => roping.cancel()
    " " => if not event.repeat { game.toggle_pause() }
    else => return
  }

  event.prevent_default()

  // Using the cursor brings the town into sight, and leaving it then drops a half-laid rope.
  uses_cursor = event.key.starts_with("Arrow") or (event.key == "Enter" and not event.repeat)
  if uses_cursor and not has_focus("#board") { Window.focus("board") }
}
