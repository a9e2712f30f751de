// The line under the town that tells the warden what's just happened, or what to do next.
import ./rules/day { Day }

pub type Notice = no_spare_rope | rope_already_there | nothing_to_reclaim

pub table Notice.text(self) -> Text {
  :no_spare_rope      => "All your rope is out. Click a rope to take it back."
  :rope_already_there => "There's a rope there already."
  :nothing_to_reclaim => "Drag to lay a rope, or click one to take it back."
}

pub fn advise(day: Day, is_paused: Bool) -> Text {
  stuck = day.crowd.stuck_count()
  if stuck > 0 {
    return "{stuck.with_noun("citizen has", "citizens have")} no way through."
  }

  if is_paused {
    return "Time has stopped. You can still lay rope and name visitors."
  }

  newcomers = day.weekday.newcomers().map(solid => solid.title.lower_ascii())
  if day.tick < day.visits[0].visitor.arrival and not newcomers.is_empty() {
    return "New today: {newcomers.join(", ")}. The field guide shows their slices."
  }

  if day.visits.all(visit => not visit.visitor.is_present(day.tick)) {
    return "The streets are clear. Watch the three squares."
  }

  if day.ropes.laid.is_empty() {
    return "Drag to lay rope, and keep walkers away from the outline."
  }

  "Leave one side of a fence open, so that anyone inside can get out."
}
