test "the best result is the one that's kept, and the week goes on from the first gap" {
  var progress = Progress {}
  for throws in [4, 2, 3] { progress.record(:monday, throws) }
  progress.record(:wednesday, 1)
  expect progress.best(:monday) == 2 and progress.first_open_day() == :tuesday
}
