import ../rules/day { day_at }
import ../rules/week { Weekday }

test "from the tick when it lands, each visitor has a tag in town that hides no other" {
  set_time_limit(3m)
  dawn = Day(each(Weekday.all), each(1, 2))
  for tick in 0..dawn.weekday.ticks() by 12 {
    tags = tags_of(day_at(dawn, tick))
    expect tags.size == dawn.visits.count(visit => visit.visitor.is_present(tick))
    for i, tag in tags {
      stones = dawn.visits[tag.number].visitor.covered_at(tick + 1)
      expect stones.any(stone => (center_of(stone) - tag.anchor).length() < 1.5)
      expect tag.is_in_town()
      expect tags[..i].all(other => (other.center() - tag.center()).length() >= 2.0 * radius)
    }
  }
}
