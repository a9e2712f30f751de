// The spare rope, the controls for time, and a line of advice.
import icons { Icon }
import ../game
import ../rules/rope { rope_supply }

pub view Toolbar() {
  live spare = game.day.ropes.spare

  <div class="toolbar">
    <div class="coils" aria-hidden="true">
      for i in 0..rope_supply { <span class.spent={i >= @spare}></span> }
    </div>
    <span id="spare">"{@spare} of {rope_supply} ropes"</span>
    <button disabled={@spare == rope_supply} on.click={game.reclaim_all()}>
      <Icon name={icons.undo_2}/>"Reclaim all"
    </button>
    <button class="end" aria-pressed={game.is_hurried} on.click={game.toggle_hurry()}>
      <Icon name={icons.fast_forward}/>"Hurry"
    </button>
    <button aria-pressed={game.is_paused} on.click={game.toggle_pause()}>
      <Icon name={icons.pause}/>"Pause"
    </button>
  </div>
  <p id="advice" role="status">{game.advice}</p>
}
