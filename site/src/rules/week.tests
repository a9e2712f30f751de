test "a square has one visitor at a time, and all have gone by dusk" {
  weekday = each(Weekday.all)
  for i, (second, square) in weekday.arrivals() {
    expect second * ticks_per_second + passage_ticks < weekday.ticks()
    expect weekday.arrivals()[..i]
      .all(((earlier, place)) => place != square or second - earlier >= 30)
  }
}

test "each visitor is a different solid, and has four names from that day's guide" {
  weekday = each(Weekday.all)
  visits = weekday.draw_visits(each(1, 2, 3))
  expect Set.of(visits.map(visit => visit.visitor.solid)).size == weekday.visitor_count()
  for visit in visits {
    expect visit.riddle.choices.size == 4 and visit.riddle.choices.has(visit.visitor.solid)
    expect visit.riddle.choices.all(solid => weekday.solids().has(solid))
  }
}

test "Wednesday always brings its teapot and its toadstool" (seed: u8) {
  var rng = random.new(seed)
  cast = Weekday.wednesday.draw_cast(edit rng)
  expect cast.has(:teapot) and cast.has(:toadstool)
}

expect Weekday.monday.newcomers() == [:finger, :sphere, :cone, :ring]
expect Weekday.saturday.newcomers().is_empty() and Weekday.saturday.next() is none
