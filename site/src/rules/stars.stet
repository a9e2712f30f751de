// The three stars that a day can earn.
import ./day { Day }

pub fn named_at_once(day: Day) -> Size {
  day.visits.count(visit => visit.riddle.was_solved_at_once())
}

// Each aim that's met at dusk earns a star. Some visitors do far more harm than others, so the
// warden is judged against the same day without one.
pub table Aim | title: Str {
  errands     | "Get more errands run"
  safety      | "Halve the number lifted away"
  naming      | "Name each visitor first time"
}

pub table meets(day: Day, aim: Aim) -> Bool {
  _ | :errands => day.crowd.errands > day.unwarded.errands
  _ | :safety  => has_halved_lifting(day) and day.crowd.errands >= errands_for_safety(day)
  _ | :naming  => named_at_once(day) == day.visits.size
}

pub fn has_halved_lifting(day: Day) -> Bool { day.crowd.lifted <= day.unwarded.lifted / 2 }

// The fewest errands that will do for the star for safety, since a stopped town is safe too.
pub fn errands_for_safety(day: Day) -> Int {
  claim every errands: Int {
    (errands >= result) == (4 * errands >= 3 * day.unwarded.errands)
  }

  (3 * day.unwarded.errands).ceil_div(4)
}

// A tie in errands isn't enough for their own star. For safety's, exactly half as many lifted is
// enough, and so is exactly three quarters as many errands.
pub proof fn aims_are_exact(day: Day) {
  claim meets(day, :errands) == (day.crowd.errands - day.unwarded.errands >= 1)
  claim meets(day, :safety)
    == (2 * day.crowd.lifted <= day.unwarded.lifted
      and 4 * day.crowd.errands >= 3 * day.unwarded.errands)
  claim meets(day, :naming)
    == every visit in day.visits { visit.riddle.is_solved and visit.riddle.ruled_out.is_empty() }
}

pub fn stars_earned(day: Day) -> Size {
  claim result == [Aim.errands, :safety, :naming].count(aim => meets(day, aim))

  // A warden who has made no difference to the town gets no credit for it, if it came to harm.
  claim if identical(day.crowd, day.unwarded) and day.crowd.lifted > 0 { result <= 1 }

  // One who has cost the town most of its errands gets no star, unless it's the one for naming.
  claim if 2 * day.crowd.errands < day.unwarded.errands {
    result == if meets(day, :naming) { 1 } else { 0 }
  }

  Aim.all.count(aim => meets(day, aim))
}
