// The line under the town that tells the warden what's just happened, or what to do next.
import ./rules/crowd { CutOff }
import ./rules/day { Day }
import ./rules/rope { longest_rope }
import ./rules/slide { Snag }
import ./rules/whistle { Obstacle }

pub type Notice =
  | no_spare_rope
  | rope_already_there
  | nothing_to_reclaim
  | nothing_to_slide
  | slide_refused(snag: Snag)
  | whistle_refused(obstacle: Obstacle)

pub table Notice.text(self) -> Text {
  :no_spare_rope             => "All your rope is out. Click a rope to take it back."
  :rope_already_there        => "There's a rope there already."
  :nothing_to_reclaim        => "Drag to lay a rope, or click one to take it back."
  :nothing_to_slide          => "Put the cursor on a rope, and S will take hold of it."
  :slide_refused(snag)       => reason_for(snag)
  :whistle_refused(obstacle) => "{obstacle.title} is on that stone. Blow the whistle on an open one."
}

table reason_for(snag: Snag) -> Text {
  :out_of_town => "That slide would put a post out of town."
  :too_long    => "That slide would stretch a tied rope past {longest_rope} stones."
  :ends_meet   => "That slide would bring a tied rope's two ends together."
  :doubled     => "That slide would leave two ropes on the same two posts."
}

// What's said while a rope is held. `snag` is why it couldn't be let go where it is.
pub fn advise_on_slide(snag: Snag?, is_by_keys: Bool) -> Text {
  if snag is some(found) { return reason_for(found) }
  if is_by_keys {
    "The arrows slide the rope. Enter lets go, and Escape cancels."
  } else {
    "Let go to leave the rope there."
  }
}

pub fn advise(day: Day, cut_off: CutOff, is_paused: Bool, is_whistle_raised: Bool) -> Text {
  if is_whistle_raised {
    return "Choose an open stone, and those in earshot will come to it."
  }

  stuck = cut_off.walkers.size
  if stuck > 0 {
    return "{stuck.with_noun("citizen has", "citizens have")} no way through."
  }

  if is_paused {
    return "Time has stopped. You can still rope, whistle and name visitors."
  }

  newcomers = day.weekday.newcomers().map(solid => solid.title.lower_ascii())
  if day.tick < day.visits[0].visitor.arrival and not newcomers.is_empty() {
    return "New today: {newcomers.join(", ")}. The field guide shows their slices."
  }

  has_visitor = day.visits.any(visit => visit.visitor.is_present(day.tick))
  routine_advice(has_visitor, not day.ropes.laid.is_empty(), day.weekday.has_roamers())
}

table routine_advice(has_visitor: Bool, has_rope_out: Bool, has_roamers: Bool) -> Text {
  false | false | false => "The streets are clear. Watch the three squares."
  false | false | true  => "The streets are clear. The next visitor may land anywhere."
  false | true  | _     => "The streets are clear. Rope that's left out only makes walks longer."
  true  | false | _     => "Drag to lay rope, and keep walkers away from the outline."
  true  | true  | _     => "Leave one side of a fence open. Drag a rope to slide it, or click to take it back."
}
