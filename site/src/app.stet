// A game in which the warden of a flat town ropes off the solids that pass through it.
import widgets/tooltips { Tooltips }
import ./game
import ./rules/town { Square }
import ./views/board { Board }
import ./views/cards { Card }
import ./views/tally { Tally }
import ./views/toolbar { Toolbar }

view Page() {
  <main class="dark">
    <header>
      <h1>"Visitors " <i>"from Above"</i> " Flatland"</h1>
      if game.phase == :playing { <Tally/> }
    </header>
    <section class="stage">
      if game.phase == :playing {
        <Board/>
        <Toolbar/>
      }
    </section>
    <aside>
      if game.phase == :playing {
        for square in Square.all key square.name { <Card square={square}/> }
      } else {
        <button class="primary" on.click={game.begin(:monday)}>"Begin Monday"</button>
      }
    </aside>
    <Tooltips/>
  </main>
}
