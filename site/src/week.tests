import ./aim { Aim, Percent }
import ./evening { Evening }
import ./rule_helpers { evening_after, play, tick }
import ./net { Mesh, Net }
import ./picture/camera
import ./space { far_shallows }
import ./swimming { Swimmer }

// A search found these. Each is thrown nine seconds into the evening.
table perfect_throw(day: Day) -> (Aim, Mesh) {
  :monday    => (Aim { direction: 9, strength: 26, spin: 74 }, :medium)
  :tuesday   => (Aim { direction: -9, strength: 26, spin: 74 }, :fine)
  :wednesday => (Aim { direction: -20, strength: 43, spin: 66 }, :medium)
  :thursday  => (Aim { direction: 5, strength: 43, spin: 66 }, :medium)
  :friday    => (Aim { direction: -7, strength: 50, spin: 64 }, :wide)
  :saturday  => (Aim { direction: -3, strength: 39, spin: 68 }, :fine)
  :sunday    => (Aim { direction: 12, strength: 75, spin: 56 }, :wide)
}

test "every supper can be caught in one throw of the net" {
  day = each(Day.all)

  // The page's steps are this long on a slow screen, on a usual one and on a fast one.
  step = each(0.02, tick, 1.0 / 144.0)
  var evening = Evening(day.plan())
  while evening.seconds < 9.0 { evening.step(step) }
  (aim, mesh) = perfect_throw(day)
  _ = play(edit evening, aim, mesh, step: step)
  expect evening.ledger.is_order_filled()
}

// These were recorded from the game, and not worked out. A player who has learned a throw relies on
// it, so they should change only when the swimming or the net is meant to.
test "the same throw at the same moment always catches the same fish" {
  (day, mesh, caught) = each<(Day, Mesh, List<Int>)>(
    (:monday, :fine, [0, 1, 3, 4, 5, 6, 7, 9, 12, 13]),
    (
      :tuesday,
      :fine,
      [0, 3, 4, 5, 6, 7, 8, 10, 12, 14, 15, 16, 17, 18, 19, 20, 21, 22, 24, 25, 26, 27],
    ),
    (:wednesday, :wide, [4, 7, 11, 13]),
    (:thursday, :medium, [0, 1, 2, 3, 4, 5, 7, 10, 12, 13, 15, 18, 20, 23]),
    (:friday, :medium, [0]),
    (:saturday, :wide, [21, 28, 29, 31, 34, 36, 38, 39]),
    (:sunday, :medium, [0, 3, 5, 10, 13, 14, 15, 16, 17, 18]),
  )
  var evening = evening_after(day, 9, step: 0.02)
  expect play(edit evening, perfect_throw(day).0, mesh, step: 0.02).caught == caught
}

test "the throw in README.md's example keeps the same two flounder, whenever it's made" {
  set_time_limit(120s)
  step = each(0.02, tick, 1.0 / 144.0)
  var evening = Evening(Day.wednesday.plan())

  // The pause doesn't divide a lap, so the throws find the schools all round their routes.
  for pauses in 0..40 {
    while evening.seconds < 3.1 * F64(pauses) { evening.step(step) }
    var tried = copy evening
    _ = play(edit tried, Aim { direction: -24, strength: 47, spin: 66 }, :wide, step: step)
    kept = tried.ledger.listed_as(:kept).filter(fish => fish.kind == :flounder)
    expect kept.map(fish => fish.length).sorted() == [34, 39]
  }
}

test "an evening starts with every fish of its schools, from each kind's longest to its shortest" {
  plan = each(Day.all).plan()
  fish = Evening(plan).ledger.listed_as(:swimming)
  expect fish.size == plan.schools.sum(school => school.count)
  for school in plan.schools {
    lengths = fish.filter(one => one.kind == school.kind).map(one => one.length)
    expect lengths.size == school.count
    expect lengths.min() == school.kind.shortest and lengths.max() == school.kind.longest
  }
}

test "mullet that bolt out to sea aren't drawn on the hills" {
  var evening = Evening(Day.wednesday.plan())
  evening.throw(Aim { direction: -10, strength: 75, spin: 56 }, :fine)
  while evening.seconds < 9.0 {
    evening.step(0.02)
    for swimmer in evening.in_the_water() {
      expect camera.project(swimmer.place, altitude: swimmer.height).y > camera.shoreline
    }
  }
}

// The claims take each fish's place as they find it, so they'd allow one to be moved into the net
// or out of it unfairly. Each throw here is aimed at a fish, so that the net has some to meet.
test "through a whole evening, no fish leaves the water, jumps, or passes through a mesh that holds it" (
  day: Day,
  quarry: u8,
  spin: Percent,
  mesh: Mesh,
) {
  set_time_limit(120s)
  expect_fair_evening(day, quarry, spin, mesh)
}

test "a fish that bolts into the steep side of a half-open net slides down it" {
  expect_fair_evening(:thursday, 201, 32, :wide)
}

fn expect_fair_evening(day: Day, quarry: Int, spin: Percent, mesh: Mesh) {
  var evening = Evening(day.plan())
  while evening.can_throw() {
    target = evening.swimmers[quarry * (evening.throws + 1) % evening.swimmers.size]
    evening.throw(Aim { spin }.toward(target.place), mesh)
    while evening.phase is not :laid_out(_) {
      before = copy evening
      evening.step(0.02)
      expect_fair_swimming(before, evening)
    }

    evening.gather_net()
  }
}

fn roof_over(swimmer: Swimmer, net: Net) -> F64 {
  net.roof_at(net.center.distance_to(swimmer.place) / net.radius)
}

fn is_against_roof(swimmer: Swimmer, evening: Evening) -> Bool {
  evening.phase is :casting(cast) | :hauling(cast, _)
    and swimmer.height.is_near(roof_over(swimmer, cast.net), 1e-9)
}

fn expect_fair_swimming(before: Evening, after: Evening) {
  for was in before.in_the_water() {
    now = after.swimmers[was.fish.id]
    expect -after.depth < now.height < 0.0
    expect was.place.y <= far_shallows and now.place.y <= far_shallows
    expect now.place.distance_to(was.place) < 0.2

    // The net's roof can press a fish down faster than it dives.
    expect (now.height - was.height).abs() < if is_against_roof(now, after) { 0.2 } else { 0.01 }
    :casting(sinking) = before.phase else continue
    if sinking.net.stage == :sinking and after.phase is :casting(cast) | :hauling(cast, _) {
      net = cast.net
      if was.fish.length <= net.mesh.gap { continue }
      has_crossed = sinking.net.surrounds(was.place) != net.surrounds(now.place)
      if has_crossed { expect now.height < net.height }
      if net.surrounds(now.place) { expect now.height <= roof_over(now, net) + 1e-9 }
    }
  }
}

expect Day.monday.next() == :tuesday and Day.sunday.next() is none
