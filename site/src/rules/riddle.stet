// The question of what a visitor is, and how the warden's guesses have gone.
import ./clock { ticks_per_second }
import ./solids { Solid }

// After a wrong name the warden has to wait, so trying every name costs time that matters.
pub const penalty_ticks = 4 * ticks_per_second

pub type Riddle {
  answer: Solid,
  pub readonly choices: List<Solid>,
  pub readonly ruled_out: List<Solid> = [],
  pub readonly is_solved: Bool = false,
  pub readonly next_try: Int = 0,
}
  // The right name is always there to be chosen.
  claim @choices.has(@answer) and not @ruled_out.has(@answer)

// The choices are in the order of the field guide, so their order gives nothing away.
pub fn Riddle.new(answer: Solid, decoys: [Solid]) -> Riddle {
  claim result.is_about(answer) and not result.is_solved
  claim result.ruled_out.is_empty() and result.allows(answer, 0)

  Riddle { answer, choices: Solid.all.filter(solid => solid == answer or decoys.has(solid)) }
}

pub fn Riddle.allows(self, name: Solid, tick: Int) -> Bool {
  not @is_solved and tick >= @next_try and @choices.has(name) and not @ruled_out.has(name)
}

pub type Verdict = right | wrong | ignored

pub fn Riddle.guess(edit self, name: Solid, tick: Int) -> Verdict {
  claim (result == :ignored) == not (old self).allows(name, tick)
  claim if result == :ignored {
    identical(self, old self)
  } else {
    (result == :right) == (name == @answer)
  }

  claim @is_solved == (old @is_solved or result == :right)
  claim if result == :wrong { @ruled_out.has(name) and @next_try == tick + penalty_ticks }
  claim @answer == old @answer

  // A wrong name is never forgotten, and a right one never counts as wrong.
  claim @ruled_out == if result == :wrong { old @ruled_out + [name] } else { old @ruled_out }

  if not @allows(name, tick) { return :ignored }
  if name == @answer {
    @is_solved = true
    return :right
  }

  @ruled_out.push(name)
  @next_try = tick + penalty_ticks
  :wrong
}

pub spec fn Riddle.is_about(self, solid: Solid) -> Bool { @answer == solid }

// Nothing but a wrong name's penalty ever stands between the warden and the right one.
pub proof fn answer_is_allowed(riddle: Riddle, solid: Solid, tick: Int) {
  require riddle.is_about(solid), not riddle.is_solved
  claim riddle.allows(solid, tick) == (tick >= riddle.next_try)
}

pub fn Riddle.solution(self) -> Solid? {
  claim (result is some(solid) and @is_about(solid)) == @is_solved
  claim (result is none) == not @is_solved

  if @is_solved { @answer } else { none }
}

pub fn Riddle.was_solved_at_once(self) -> Bool { @is_solved and @ruled_out.is_empty() }
