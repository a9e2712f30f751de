// The day played over again at dusk.
import ./game
import ./rules/clock { ticks_per_second }
import ./rules/track { passage_ticks }
import ./rules/visitor { Visitor }

const speed = 2.0

// In ticks, like the day's own clock.
pub var time = 0.0
pub var is_running = false

pub live tick = @time.to_int_clamped()

fn halfway(visitor: Visitor) -> F64 { F64(visitor.arrival + passage_ticks / 2) }

// It opens with the first visitor half through, so that there's something to see as the view tilts.
pub fn start(is_moving: Bool = true) {
  @time = halfway(game.day.visits[0].visitor)
  @is_running = is_moving
}

pub fn pass_time(seconds: F64) {
  if not @is_running { return }
  @time = (@time + seconds * speed * F64(ticks_per_second)).floor_mod(F64(game.day.tick))
}

pub fn toggle() { @is_running = not @is_running }

pub fn stop_at(moment: F64) {
  @time = moment
  @is_running = false
}

pub fn show(visitor: Visitor) { stop_at(halfway(visitor)) }
