// The buttons at the top of the page. A narrow window shows only their icons.
import browser
import icons { Icon }
import ../game
import ../roping
import ../sound

// A dialog gives the focus back as it closes. Someone who clicked to open it wants the town next,
// and not that button again.
fn return_to_town_after(click: PointerEvent) {
  if click.click_count > 0 and document.get_element_by_id("board") is some(board) {
    board.focus(prevent_scroll: true)
  }
}

fn open_guide(click: PointerEvent) {
  return_to_town_after(click)
  game.open_guide()
}

fn leave(click: PointerEvent) {
  return_to_town_after(click)

  // A finger that's already on the town would still be heard behind the question.
  roping.cancel()
  game.leave()
}

pub view Menu() {
  <nav>
    if game.phase != :morning {
      <button aria-label="The week" on.click={leave(event)}>
        <Icon name={icons.calendar_days}/><span>"The week"</span>
      </button>
    }
    <button aria-label="Field guide" on.click={open_guide(event)}>
      <Icon name={icons.book_open}/><span>"Field guide"</span>
    </button>
    <button
      aria-label={if sound.is_muted { "Turn sound on" } else { "Turn sound off" }}
      on.click={sound.toggle()}
    >
      <Icon name={if sound.is_muted { icons.volume_x } else { icons.volume_2 }}/>
    </button>
  </nav>
}
