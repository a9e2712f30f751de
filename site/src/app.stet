// A game in which the warden of a flat town ropes off the solids that pass through it.
import widgets/tooltips { Tooltips }
import ./game
import ./rules/town { Square }
import ./views/board { Board }
import ./views/cards { Card }
import ./views/dusk { ReplayBar, Report }
import ./views/overlook { Overlook }
import ./views/tally { Tally }
import ./views/toolbar { Toolbar }

view Page() {
  <main class="dark">
    <header>
      <h1>"Visitors " <i>"from Above"</i> " Flatland"</h1>
      if game.phase == :playing { <Tally/> }
    </header>
    match game.phase {
      :morning => <button class="primary" on.click={game.begin(:monday)}>"Begin Monday"</button>
      :playing => {
        <div class="stage"><Board/><Toolbar/></div>
        <aside>
          for square in Square.all key square.name { <Card square={square}/> }
        </aside>
      }
      :dusk => {
        <div class="stage"><Overlook/><ReplayBar/></div>
        <aside><Report/></aside>
      }
    }
    <Tooltips/>
  </main>
}
