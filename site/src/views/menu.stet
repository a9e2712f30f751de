// The buttons at the top of the page. A narrow window shows only their icons.
import browser
import icons { Icon }
import ../commands
import ../game
import ../roping
import ../sound

fn open_guide(click: PointerEvent) {
  commands.return_to_town_after(click)
  game.open_guide()
}

fn leave(click: PointerEvent) {
  commands.return_to_town_after(click)

  // A finger that's already on the town would still be heard behind the question.
  roping.cancel()
  game.leave()
}

pub view Menu() {
  <nav>
    if game.phase != :morning {
      <button aria-label="The week" on.click={leave(event)}>
        <Icon name={icons.calendar_days}/><span>"The week"</span>
      </button>
    }
    <button aria-label="Field guide" on.click={open_guide(event)}>
      <Icon name={icons.book_open}/><span>"Field guide"</span>
    </button>
    <button
      aria-label={if sound.is_muted { "Turn sound on" } else { "Turn sound off" }}
      on.click={sound.toggle()}
    >
      <Icon name={if sound.is_muted { icons.volume_x } else { icons.volume_2 }}/>
    </button>
  </nav>
}
