test "the diary gives each tick as it was, and blends the moments between" {
  var day = Day(:monday, 1), diary = Diary(day), places = List<Point>()
  for _ in 0..20 {
    day.advance()
    diary.record(entry_of(day))
    places.push(
      day.crowd.citizens[0].walk()?.position() else panic("the first citizen leaves at once")
    )
  }

  expect diary.at(0.0).figures.all(figure => figure.mood == :indoors)
  expect diary.at(10.0).figures[0].place == places[9]
  expect (diary.at(10.25).figures[0].place - places[9].mix(places[10], 0.25)).length() < 1e-9
  expect diary.at(500.0).figures[0].place == places[19]
}
