// The six days of the warden's week. When visitors come is fixed, but which solids they are, and
// where they go, is drawn afresh each time.
import random
import ./clock { ticks_per_second }
import ./solids { Solid }
import ./town { Square }
import ./track { draw_tracks, passage_ticks }
import ./visit { Visit }
import ./visitor { Visitor }

// `known` is how many of the solids may come, counting from the start of the field guide.
pub table Weekday | title: Str  | motto: Str                  | known: Size {
  monday          | "Monday"    | "A circle from nowhere"     | 4
  tuesday         | "Tuesday"   | "Corners and tines"         | 6
  wednesday       | "Wednesday" | "Somebody's tea time"       | 8
  thursday        | "Thursday"  | "Three at once"             | 10
  friday          | "Friday"    | "Upward, not northward"     | 12
  saturday        | "Saturday"  | "The end of the millennium" | 12
}

// Each arrival's time in seconds.
table Weekday.arrivals(self) -> List<Int> {
  :monday    => [4, 20, 38]
  :tuesday   => [4, 14, 30, 42]
  :wednesday => [4, 11, 26, 37, 45]
  :thursday  => [4, 10, 17, 36, 43, 49]
  :friday    => [4, 8, 18, 34, 39, 48, 64]
  :saturday  => [4, 8, 12, 34, 39, 42, 64, 69, 72]
}

// Monday's visitors don't roam, but come straight down in these.
const monday_squares: List<Square> = [:market, :west, :east]

pub fn Weekday.has_roamers(self) -> Bool { self != :monday }

pub fn Weekday.visitor_count(self) -> Size { @arrivals().size }

// A day ends two seconds after its last visitor has gone.
pub fn Weekday.ticks(self) -> Int {
  last = @arrivals().last() else panic("every day has a visitor")
  (last + 2) * ticks_per_second + passage_ticks
}

pub fn Weekday.next(self) -> Weekday? { Weekday.all.get(Int(self) + 1) }

pub fn Weekday.solids(self) -> [Solid] { Solid.all[..@known] }

// The solids that can come today, and couldn't yesterday.
pub fn Weekday.newcomers(self) -> [Solid] {
  Solid.all[(Weekday.all.get(Int(self) - 1)?.known else 0)..@known]
}

// Everything is drawn from one stream, so the order of the draws below must stay as it is. Adding,
// dropping or swapping one would give every seed a different day.
pub fn Weekday.draw_visits(self, seed: Int) -> List<Visit> {
  var rng = random.new(seed)
  arrivals = @arrivals().map(second => second * ticks_per_second)
  if @has_roamers() {
    @draw_roamers(arrivals, edit rng)
  } else {
    @draw_in_squares(arrivals, edit rng)
  }
}

fn Weekday.draw_roamers(self, arrivals: [Int], edit rng: random.Rng) -> List<Visit> {
  tracks = draw_tracks(arrivals, edit rng)
  cast = @draw_cast(edit rng)
  List.filled_by(arrivals.size, i => {
    visitor = Visitor(cast[i], tracks[i], 360.0 * rng.float(), arrivals[i])
    Visit(visitor, @draw_decoys(cast[i], edit rng))
  })
}

fn Weekday.draw_in_squares(self, arrivals: [Int], edit rng: random.Rng) -> List<Visit> {
  cast = @draw_cast(edit rng)
  List.filled_by(arrivals.size, i => {
    (y, degrees) = (11.5 + 8.0 * rng.float(), 360.0 * rng.float())
    visitor = Visitor.in_square(cast[i], monday_squares[i], y, degrees, arrivals[i])
    Visit(visitor, @draw_decoys(cast[i], edit rng))
  })
}

// No solid comes twice in a day, and the newcomers are the first to be given a place.
fn Weekday.draw_cast(self, edit rng: random.Rng) -> List<Solid> {
  var cast = rng.sample(@solids(), @known)
  cast.sort_by(solid => not @newcomers().has(solid))
  cast.truncate(@visitor_count())
  rng.shuffle(edit cast)
  cast
}

// Three wrong names, from the answer's own family where there are enough.
fn Weekday.draw_decoys(self, answer: Solid, edit rng: random.Rng) -> List<Solid> {
  var decoys = @solids().filter(solid => solid != answer)
  rng.shuffle(edit decoys)
  decoys.sort_by(solid => solid.family != answer.family)
  decoys.truncate(3)
  decoys
}
