// Every throw is lost, but for a first one that lands this many sardines. Season 1 starts with
// bass.
fn season_one(released: Size, evenings: Int = 7) -> Season {
  var season = Season(1)
  expect season.play(:throw) and season.play(:land(List.filled_by(released, id => id)))
  for _ in 0..evenings {
    while season.play(:throw) {}
    expect season.play(:move_on)
  }

  season
}

test "a best is the highest total of a finished season, even if that's below zero" {
  var bests = Bests {}
  bests.record(season_one(0, evenings: 6))
  expect bests.totals.is_empty() and bests.lowest_unfinished() == 1
  for (released, best) in [(5, -50), (2, -20), (3, -20)] {
    bests.record(season_one(released))
    expect bests.totals.get(1) == best and bests.lowest_unfinished() == 2
  }
}

test "the lowest unfinished season is offered, or the first once there's none" {
  var bests = Bests {}
  for number in [1, 2, 4] { bests.totals[number] = 0 }
  expect bests.lowest_unfinished() == 3
  for number in 1..=9998 { bests.totals[number] = 0 }
  expect bests.lowest_unfinished() == 9999
  bests.totals[9999] = 0
  expect bests.lowest_unfinished() == 1
}
