// The spare rope, the whistle, the controls for time, and a line of advice.
import icons { Icon }
import ../commands
import ../game
import ../roping
import ../rules/clock { ticks_per_second }
import ../rules/rope { rope_supply }

pub view Toolbar() {
  live spare = game.day.ropes.spare
  live seconds_to_wait = game.day.ticks_to_breathe().ceil_div(ticks_per_second)

  <div class="toolbar">
    <div class="coils" aria-hidden="true">
      for i in 0..rope_supply { <span class.spent={i >= @spare}></span> }
    </div>
    <span id="spare">"{@spare} of {rope_supply} ropes"</span>
    <button disabled={@spare == rope_supply} on.click={roping.reclaim_all()}>
      <Icon name={icons.undo_2}/>"Reclaim all"
    </button>
    <button
      id="whistle"
      aria-pressed={roping.is_whistle_raised}
      disabled={not game.can_whistle}
      on.click={commands.toggle_whistle()}
    >
      <Icon name={icons.megaphone}/>
      if game.can_whistle { "Whistle" } else { "Whistle {@seconds_to_wait}" }
    </button>
    <button class="end" aria-pressed={game.is_hurried} on.click={game.toggle_hurry()}>
      <Icon name={icons.fast_forward}/>"Hurry"
    </button>
    <button aria-pressed={game.is_paused} on.click={game.toggle_pause()}>
      <Icon name={icons.pause}/>"Pause"
    </button>
  </div>
  <p id="advice" role="status">{roping.advice}</p>
}
