test "the best result is the one that's kept, and the week goes on from the first gap" {
  var progress = Progress {}
  for throws in [4, 2, 3] { progress.record(:monday, throws) }
  progress.record(:wednesday, 1)
  expect progress.best(:monday) == 2 and progress.first_open_day() == :tuesday
}

test stars_for {
  1 => "★★★"
  2 => "★★☆"
  3 => "★★☆"
  4 => "★☆☆"
  5 => "★☆☆"
}

test "once the whole week is caught, it starts again from Monday" {
  var progress = Progress {}
  for day in Day.all { progress.record(day, 2) }
  expect progress.first_open_day() == :monday
}
