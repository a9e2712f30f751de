// A visitor, along with what the warden has found out about it.
import ./paving { Stone }
import ./riddle { Riddle, Verdict }
import ./solids { Solid }
import ./track { Track }
import ./visitor { Visitor }

// There's a card of each color.
pub type Color = coral | teal | violet

// Visitors take the cards in turn. `number` is a visitor's place in its day, counting from 0.
pub fn color_of(number: Size) -> Color { Color.all[number % Color.all.size] }

pub type Visit { pub readonly visitor: Visitor, pub readonly riddle: Riddle }
  claim @riddle.is_about(@visitor.solid)

pub fn Visit.new(take visitor: Visitor, decoys: [Solid]) -> Visit {
  riddle = Riddle(visitor.solid, decoys)
  Visit { visitor, riddle }
}

pub fn Visit.name(edit self, name: Solid, tick: Int) -> Verdict {
  claim (result == :right) == (name == @visitor.solid and (old @riddle).allows(name, tick))
  claim @riddle.is_solved == (old @riddle.is_solved or result == :right)

  @riddle.guess(name, tick)
}

// How far the visitor will spread from `tick` on, which is a secret until it's been named.
pub fn Visit.forecast(self, tick: Int) -> Set<Stone>? {
  claim (result is not none) == @riddle.is_solved

  // The visitor never touches a stone that the forecast left out.
  claim if result is some(spread) {
    every later in tick..@visitor.departure() {
      every stone in @visitor.covered_at(later) { spread.has(stone) }
    }
  }

  // Nor does it warn of a stone that's safe.
  claim if result is some(spread) {
    every stone in spread {
      any later in tick..@visitor.departure() { @visitor.covered_at(later).has(stone) }
    }
  }

  if @riddle.is_solved { @visitor.spread_from(tick) } else { none }
}

// Which way it's heading, which is a secret too.
pub fn Visit.known_track(self) -> Track? {
  claim identical(result, if @riddle.is_solved { some(@visitor.track) } else { none })

  if @riddle.is_solved { @visitor.track } else { none }
}
