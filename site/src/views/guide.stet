// The field guide, which shows each solid's slices in order, and lists the controls.
import browser
import widgets/dialog
import widgets/shortcuts
import ../commands
import ../draw/ink { gold }
import ../draw/slices { draw_filmstrip }
import ../game
import ../rules/solids { Solid }
import ./portrait { Portrait }

pub view Guide() {
  live solids = if game.phase == :playing {
    game.day.weekday.solids().list()
  } else {
    Solid.all.list()
  }

  <dialog.Dialog class="guide" aria-label="Field guide" on.close={game.close_guide()}>
    <header>
      <h2>
        "A field guide to " if game.phase == :playing { "today's" } else { "the" } " visitors"
      </h2>
      <button autofocus on.click={game.close_guide()}>"Close"</button>
    </header>
    <ul class="species">
      for solid in @solids key solid.name { <Species solid={solid}/> }
    </ul>
    <h3>"Visitors"</h3>
    <p>
      "Monday's come straight down in the three squares. From Tuesday on they land anywhere, and "
      "travel 6 to 10 stones in a straight line as they sink. Each has its number and color on a "
      "card, where its sketch travels with it, as the slices above do. Name it to see all that it "
      "will yet cover, and an arrow for the way that it's heading."
    </p>
    <h3>"Stars"</h3>
    <p>
      "You're judged against the same day with no warden. There's a star for getting more errands "
      "run, and one for naming every visitor first time. The star for safety needs at most half as "
      "many lifted away, and at least three quarters as many errands run."
    </p>
    <h3>"Rope"</h3>
    <p>
      "Drag to lay a length, and click it to take it back. Walkers stop to feel any outline that they "
      "pass, so keep them well away. Three sides of a fence are enough, and let people out. "
      "A red no-entry sign marks a door that someone is bound for and can't reach. "
      "With the keys, the arrows move a cursor over the town, Enter ties each end, Delete takes a "
      "rope back, and Space pauses."
    </p>
    <h3>"Sliding a rope"</h3>
    <p>
      "Drag a rope by its middle to slide it, and any that are tied to its posts stay tied. Nothing "
      "changes until you let go, and it needs no spare rope. With the keys, S takes hold of the rope "
      "at the cursor, the arrows move it, Enter lets go and Escape cancels. A drag from a post lays "
      "a new rope, so a very short one may slide only by the keys."
    </p>
    <h3>"The whistle"</h3>
    <p>
      "Raise it with its button or W, even in a pause, and then click or tap an open stone, or press "
      "Enter at the cursor. Every walker within five stones stops feeling, comes to that stone, and "
      "then goes on with their errand. They can still be lifted on the way. It can't be raised again "
      "for four seconds of the day. Escape, W or the button lowers it."
    </p>
    <shortcuts.Sheet commands={commands.during_play}/>
  </dialog.Dialog>
}

view Species(solid: Solid) {
  <li>
    <Portrait solid={solid}/>
    <div>
      <p><b>{solid.title}</b>" {solid.clue}"</p>
      <canvas
        class="filmstrip"
        role="img"
        aria-label="The slices of a {solid.title.lower_ascii()}, in order"
        on.mount={if element.get_context("2d") is some(pen) { draw_filmstrip(pen, solid, gold) }}
      ></canvas>
    </div>
  </li>
}
