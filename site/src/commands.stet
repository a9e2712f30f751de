// The keyboard shortcuts that work anywhere on the page.
import widgets/shortcuts { Command, Listener }
import ./game

pub type Order = pause | hurry | reclaim_all | open_guide

const guide = Command { id: Order.open_guide, label: "Open the field guide", keys: "g" }

pub const during_play: List<Command<Order>> = [
  Command { id: :pause, label: "Pause", keys: "p" },
  Command { id: :hurry, label: "Hurry", keys: "h" },
  Command { id: :reclaim_all, label: "Reclaim all rope", keys: "r" },
  guide,
]

var listener = Listener()

pub fn press(event: KeyEvent) {
  if event.repeat or game.leave.running { return }
  offered = if game.phase == :playing { during_play } else { [guide] }
  match @listener.press(event, offered) else return {
    :pause => game.toggle_pause()
    :hurry => game.toggle_hurry()
    :reclaim_all => game.reclaim_all()
    :open_guide => game.open_guide()
  }
}
