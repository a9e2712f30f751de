// A game in which the warden of a flat town ropes off the solids that pass through it.
import icons { Icon }
import ./game
import ./views/board { Board }
import ./views/tally { Tally }

view Page() {
  <main class="dark">
    <header>
      <h1>"Visitors " <i>"from Above"</i> " Flatland"</h1>
      if game.phase == :playing { <Tally/> }
    </header>
    <section class="stage">
      <Board/>
      if game.phase == :playing { <Toolbar/> }
    </section>
    <aside>
      if game.phase != :playing {
        <button class="primary" on.click={game.begin(:monday)}>"Begin Monday"</button>
      }
    </aside>
  </main>
}

view Toolbar() {
  <div class="toolbar">
    <button aria-pressed={game.is_hurried} on.click={game.toggle_hurry()}>
      <Icon name={icons.fast_forward}/>"Hurry"
    </button>
    <button aria-pressed={game.is_paused} on.click={game.toggle_pause()}>
      <Icon name={icons.pause}/>"Pause"
    </button>
  </div>
}
