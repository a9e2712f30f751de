// A game in which the warden of a flat town ropes off the solids that pass through it.
import ./game
import ./views/board { Board }
import ./views/tally { Tally }
import ./views/toolbar { Toolbar }

view Page() {
  <main class="dark">
    <header>
      <h1>"Visitors " <i>"from Above"</i> " Flatland"</h1>
      if game.phase == :playing { <Tally/> }
    </header>
    <section class="stage">
      if game.phase == :playing {
        <Board/>
        <Toolbar/>
      }
    </section>
    <aside>
      if game.phase != :playing {
        <button class="primary" on.click={game.begin(:monday)}>"Begin Monday"</button>
      }
    </aside>
  </main>
}
