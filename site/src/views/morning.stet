// The first screen, which explains the game and offers the days of the week.
import browser
import ../game
import ../rules/rope { rope_supply }
import ../rules/week { Weekday }
import ./star { Star }

// The button takes the focus so that Enter presses it, though on a phone it's out of sight.
fn open_at_top(button: HTMLElement) {
  button.focus(prevent_scroll: true)
  Window.scroll("html", 0, 0)

  // After a reload, the browser would scroll to wherever the last screen was.
  window.history.scroll_restoration = :manual
}

pub view Welcome() {
  live suggestion = game.progress.value.suggestion()

  <section class="panel welcome">
    <h2>"You are the warden"</h2>
    <p>
      "Solid things keep passing through your flat town. All you can see of one is its slice, "
      "and anyone it touches is lifted away. From Tuesday on, they roam."
    </p>
    <ol>
      <li><b>"Name it"</b>" from its first slices, and you'll see where it's going."</li>
      <li><b>"Rope it off."</b>" You have {rope_supply} lengths, to slide along or take back."</li>
      <li><b>"Whistle"</b>" to call people clear of it."</li>
      <li>
        <b>"Keep the streets moving."</b>" People take the shortest way, and never look ahead."
      </li>
    </ol>
    <button class="primary" on.mount={open_at_top(element)} on.click={game.begin(@suggestion)}>
      "Begin {@suggestion.title}"
    </button>
    <div class="week">
      for weekday in Weekday.all key weekday.name { <DayButton weekday={weekday}/> }
    </div>
  </section>
}

view DayButton(weekday: Weekday) {
  live stars = game.progress.value.stars(weekday) else 0

  <button id={weekday.name} on.click={game.begin(weekday)}>
    <span><b>{weekday.title}</b><small>{weekday.motto}</small></span>
    <span class="stars" role="img" aria-label="{@stars} of 3 stars">
      for i in 0..3 { <Star is_earned={i < @stars}/> }
    </span>
  </button>
}
