// The warden's best result on each day that they've finished.
import json { Json }
import ./week { Weekday }

pub type Stars = Int where 0 <= it <= 3

// The keys are the days' names.
pub type Progress { best: Map<Text, Stars> = Map() }
pub Progress is Json

pub fn Progress.new() -> Progress { Progress {} }

pub fn Progress.stars(self, weekday: Weekday) -> Stars? { @best.get(weekday.name) }

pub fn Progress.record(edit self, weekday: Weekday, stars: Stars) {
  // A bad day never takes away stars that were earned before.
  claim @stars(weekday) == some(max(stars, (old self).stars(weekday) else 0))
  claim every other: Weekday { other == weekday or @stars(other) == (old self).stars(other) }

  @best[weekday.name] = max(stars, @stars(weekday) else 0)
}

// The first day that hasn't been finished, or else the one with the most left to gain.
pub fn Progress.suggestion(self) -> Weekday {
  Weekday.all.min_by(weekday => @stars(weekday) else -1) else :monday
}

test "the next day is suggested, and at the end of the week the worst one is" {
  var progress = Progress()
  expect progress.suggestion() == :monday
  progress.record(:monday, 0)
  expect progress.suggestion() == :tuesday
  for weekday in Weekday.all {
    progress.record(weekday, if weekday == :friday { 1 } else { 2 })
  }

  expect progress.suggestion() == :friday
}
