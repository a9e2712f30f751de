// Rules that compare two days. Nothing calls these, and each is proved for any two.
part of day

// Citizens don't know the future. If two days' outlines cover the same stones at the next tick,
// their citizens do just the same, whatever the solids are, whatever they'll do later and whatever
// the warden has named.
pub fn keeps_the_future_hidden(take one: Day, take other: Day) -> ProofOnly<Bool> {
  claim result

  spec were_alike = are_at_one_time(one, other)
    and identical(one.crowd, other.crowd)
    and one.ropes.laid == other.ropes.laid
  one.advance()
  other.advance()
  proof_only(if were_alike and look_alike(one, other) { identical(one.crowd, other.crowd) })
}

// The town that the warden is judged against does just what the real one would with no rope out.
pub fn is_judged_fairly(take warded: Day, take idle: Day) -> ProofOnly<Bool> {
  claim result

  spec were_alike = are_at_one_time(warded, idle)
    and identical(warded.unwarded, idle.crowd)
    and idle.ropes.laid.is_empty()
  warded.advance()
  idle.advance()
  proof_only(if were_alike and look_alike(warded, idle) { identical(warded.unwarded, idle.crowd) })
}

spec fn are_at_one_time(one: Day, other: Day) -> Bool {
  one.tick == other.tick and not one.is_over() and not other.is_over()
}

spec fn look_alike(one: Day, other: Day) -> Bool {
  one.visits.flat_map(visit => visit.visitor.covered_at(one.tick))
    == other.visits.flat_map(visit => visit.visitor.covered_at(other.tick))
}
