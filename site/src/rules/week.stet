// The six days of the warden's week. When and in which square visitors come is fixed, but which
// solids they are, and exactly where they land, is drawn afresh each time.
import random
import ./crowd { ticks_per_second }
import ./solids { Solid }
import ./town { Square }
import ./track { passage_ticks }
import ./visit { Visit }
import ./visitor { Visitor }

// `known` is how many of the solids may come, counting from the start of the field guide.
pub table Weekday | title: Str  | motto: Str                  | known: Size {
  monday          | "Monday"    | "A circle from nowhere"     | 4
  tuesday         | "Tuesday"   | "Corners and tines"         | 6
  wednesday       | "Wednesday" | "Somebody's tea time"       | 8
  thursday        | "Thursday"  | "Three at once"             | 10
  friday          | "Friday"    | "Upward, not northward"     | 12
  saturday        | "Saturday"  | "The end of the millennium" | 12
}

// Each arrival's time in seconds, and its square.
fn Weekday.arrivals(self) -> List<(Int, Square)> {
  match self {
    :monday => [(4, :market), (20, :west), (38, :east)]
    :tuesday => [(4, :west), (14, :east), (30, :market), (42, :west)]
    :wednesday => [(4, :east), (11, :market), (26, :west), (37, :east), (45, :market)]
    :thursday => [(4, :market), (10, :west), (17, :east), (36, :market), (43, :west), (49, :east)]
    :friday => [
      (4, :west), (8, :east), (18, :market), (34, :west), (39, :east), (48, :market), (64, :west),
    ]
    :saturday => [
      (4, :market), (8, :east), (12, :west), (34, :market), (39, :east), (42, :west), (64, :market),
      (69, :east), (72, :west),
    ]
  }
}

pub fn Weekday.visitor_count(self) -> Size { @arrivals().size }

// A day ends two seconds after its last visitor has gone.
pub fn Weekday.ticks(self) -> Int {
  (last, _) = @arrivals().last() else panic("every day has a visitor")
  (last + 2) * ticks_per_second + passage_ticks
}

pub fn Weekday.next(self) -> Weekday? { Weekday.all.get(Int(self) + 1) }

pub fn Weekday.solids(self) -> [Solid] { Solid.all[..@known] }

// The solids that can come today, and couldn't yesterday.
pub fn Weekday.newcomers(self) -> [Solid] {
  Solid.all[(Weekday.all.get(Int(self) - 1)?.known else 0)..@known]
}

pub fn Weekday.draw_visits(self, seed: Int) -> List<Visit> {
  var rng = random.new(seed), visits = List<Visit>()
  cast = @draw_cast(edit rng)
  for i, (second, square) in @arrivals() {
    (y, degrees) = (11.5 + 8.0 * rng.float(), 360.0 * rng.float())
    visitor = Visitor(cast[i], square, y, degrees, second * ticks_per_second)
    visits.push(Visit(visitor, @draw_decoys(cast[i], edit rng)))
  }

  visits
}

// No solid comes twice in a day, and the newcomers are the first to be given a place.
fn Weekday.draw_cast(self, edit rng: random.Rng) -> List<Solid> {
  var cast = rng.sample(@solids(), @known)
  cast.sort_by(solid => not @newcomers().has(solid))
  cast.truncate(@visitor_count())
  rng.shuffle(edit cast)
  cast
}

// Three wrong names, from the answer's own family where there are enough.
fn Weekday.draw_decoys(self, answer: Solid, edit rng: random.Rng) -> List<Solid> {
  var decoys = @solids().filter(solid => solid != answer)
  rng.shuffle(edit decoys)
  decoys.sort_by(solid => solid.family != answer.family)
  decoys.truncate(3)
  decoys
}
