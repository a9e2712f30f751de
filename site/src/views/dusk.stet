// What the warden is shown when a day is over.
import browser
import icons { Icon }
import ../draw/ink { hue_of }
import ../game
import ../replay
import ../rules/day { Day }
import ../rules/riddle { Riddle }
import ../rules/stars { Aim, errands_for_safety, has_halved_lifting, meets, named_at_once }
import ../rules/visit { color_of }
import ./portrait { Portrait }
import ./star { Star }

pub view ReplayBar() {
  <div class="toolbar">
    <button class="replay" on.click={replay.toggle()}>
      if replay.is_running {
        <Icon name={icons.pause}/>"Hold"
      } else {
        <Icon name={icons.play}/>"Play"
      }
    </button>
    <input
      type="range"
      aria-label="Time of day"
      min="0"
      max={game.day.tick}
      value={replay.tick}
      on.input={replay.stop_at(F64(value))}
    />
  </div>
  <p id="advice">"This is what was really there. Drag to look around."</p>
}

pub view Report() {
  live weekday = game.day.weekday

  <section class="panel report">
    // With autofocus, the page would scroll here and away from the tilt.
    <h2 tabindex="-1" on.mount={element.focus(prevent_scroll: true)}>
      "{@weekday.title}, at dusk"
    </h2>
    <ul class="aims">
      for aim in Aim.all key aim.name {
        <li class.met={meets(game.day, aim)}>
          <Star
            is_earned={meets(game.day, aim)}
            role="img"
            aria-label={if meets(game.day, aim) { "Earned" } else { "Missed" }}
          />
          <div><b>{aim.title}</b><small>{outcome(game.day, aim)}</small></div>
        </li>
      }
    </ul>
    <h3>"Who came"</h3>
    <div class="gallery">
      for i, visit in game.day.visits key i {
        <button
          class={color_of(i).name}
          class.passing={visit.visitor.is_present(replay.tick)}
          on.click={replay.show(visit.visitor)}
        >
          <Portrait solid={visit.visitor.solid} hue={hue_of(color_of(i))}/>
          <b>{visit.visitor.solid.title}</b>
          <small class.met={visit.riddle.was_solved_at_once()}>{verdict(visit.riddle)}</small>
        </button>
      }
    </div>
    if @weekday.next() is none {
      <p>"That's the week. Tomorrow is Sunday, and nobody comes."</p>
    }
    <footer>
      <button on.click={game.begin(@weekday)}>"Try again"</button>
      if @weekday.next() is some(next) {
        <button class="primary" on.click={game.begin(next)}>"On to {next.title}"</button>
      }
    </footer>
  </section>
}

fn outcome(day: Day, aim: Aim) -> Text {
  match aim {
    :errands => "{day.crowd.errands} with you, and {day.unwarded.errands} without."
    :safety => "{day.crowd.lifted} with you, and {day.unwarded.lifted} without.{shortfall(day)}"
    :naming => "{named_at_once(day)} of {day.visits.size} named at the first try."
  }
}

// What the errands had to do with missing the star for safety, if anything.
fn shortfall(day: Day) -> Text {
  needed = errands_for_safety(day)
  if day.crowd.errands >= needed { return "" }
  if has_halved_lifting(day) {
    " But too few errands were run: this star needed {needed}."
  } else {
    " That's more than half, and too few errands were run: this star also needed {needed}."
  }
}

fn verdict(riddle: Riddle) -> Text {
  first_guess = riddle.ruled_out.first()
    else return if riddle.is_solved { "Named" } else { "Not named" }
  "You said {first_guess.title.lower_ascii()}"
}
