// How the day is going.
import ../game
import ../rules/clock { ticks_per_second }
import ../rules/stars { Aim, meets }

pub view Tally() {
  live seconds_left = (game.day.weekday.ticks() - game.day.tick).ceil_div(ticks_per_second)

  // With the seed and the tick, a test can work out for itself what the page ought to show.
  <dl class="tally" data-seed={game.day.seed} data-tick={game.day.tick}>
    <div id="clock">
      <dt>{game.day.weekday.title}</dt>
      <dd><b>"{@seconds_left / 60}:{(@seconds_left % 60).zero_pad(2)}"</b>" to dusk"</dd>
    </div>
    <Compared
      aim={:errands}
      label="Errands run"
      count={game.day.crowd.errands}
      unwarded={game.day.unwarded.errands}
    />
    <Compared
      aim={:safety}
      label="Lifted away"
      count={game.day.crowd.lifted}
      unwarded={game.day.unwarded.lifted}
    />
  </dl>
}

view Compared(aim: Aim, label: Str, count: Int, unwarded: Int) {
  <div id={aim.name} class.met={meets(game.day, aim)}>
    <dt>{label}</dt>
    <dd><b>"{count}"</b>" vs {unwarded} without you"</dd>
  </div>
}
