// The keyboard shortcuts that work anywhere on the page.
import widgets/shortcuts { Command, Listener }
import ./game
import ./roping

pub type Order = pause | hurry | slide | reclaim_all | whistle | open_guide

const guide = Command { id: Order.open_guide, label: "Open the field guide", keys: "g" }

pub const during_play: List<Command<Order>> = [
  Command { id: :pause, label: "Pause", keys: "p" },
  Command { id: :hurry, label: "Hurry", keys: "h" },
  Command { id: :slide, label: "Slide the rope at the cursor", keys: "s" },
  Command { id: :reclaim_all, label: "Reclaim all rope", keys: "r" },
  Command { id: :whistle, label: "Raise or lower the whistle", keys: "w" },
  guide,
]

var listener = Listener()

pub fn press(event: KeyEvent) {
  if event.repeat or game.leave.running { return }
  if event.key == "Escape" and game.phase == :playing and game.is_whistle_raised {
    return roping.toggle_whistle()
  }

  // A finger can be sliding a rope while something else has the focus.
  if event.key == "Escape" { return roping.cancel_slide() }

  offered = if game.phase == :playing { during_play } else { [guide] }
  match @listener.press(event, offered) else return {
    :pause => game.toggle_pause()
    :hurry => game.toggle_hurry()
    :slide => roping.take_hold()
    :reclaim_all => roping.reclaim_all()
    :whistle => roping.toggle_whistle()
    :open_guide => game.open_guide()
  }
}
