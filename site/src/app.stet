// A game in which the warden of a flat town ropes off the solids that pass through it.
import widgets/dialog { ConfirmDialog }
import ./commands
import ./game
import ./rules/visit { Color }
import ./views/board { Board }
import ./views/cards { Card }
import ./views/dusk { ReplayBar, Report }
import ./views/guide { Guide }
import ./views/menu { Menu }
import ./views/morning { Welcome }
import ./views/overlook { Overlook }
import ./views/tally { Tally }
import ./views/toolbar { Toolbar }

view Page() {
  <main class="dark" on.keydown={commands.press(event)}>
    <header>
      <h1>"Visitors " <i>"from Above"</i> " Flatland"</h1>
      if game.phase == :playing { <Tally/> }
      <Menu/>
    </header>
    match game.phase {
      :morning => {
        <div class="stage">
          <Overlook/>
          <p id="advice">"This is how we see Flatland. Its people see only the white lines."</p>
        </div>
        <aside><Welcome/></aside>
      }
      :playing => {
        <div class="stage"><Board/><Toolbar/></div>
        <aside>
          for color in Color.all key color.name { <Card color={color}/> }
        </aside>
      }
      :dusk => {
        <div class="stage"><Overlook/><ReplayBar/></div>
        <aside><Report/></aside>
      }
    }
    if game.is_reading_guide { <Guide/> }
    <ConfirmDialog/>
  </main>
}
