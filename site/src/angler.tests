// A player for the season's tests, who goes by what can be seen and never tries a throw out.
import ./aim { Aim }
import ./almanac { SeasonNumber }
import ./evening { Evening }
import ./rule_helpers { play }
import ./net { Mesh }
import ./season { Season }
import ./space { Point }

const step = 0.02

// Aims at where the fish that are still needed will be, with the widest mesh that holds them all.
fn choose_throw(evening: Evening) -> (Aim, Mesh) {
  ledger = evening.ledger
  needed = evening.in_the_water().filter(one => {
    kind = one.fish.kind
    ledger.order.accepts(one.fish) and ledger.kept_of(kind) < ledger.order.count_of(kind)
  })

  var middle = Point {}
  for one in needed {
    middle += (one.place + one.velocity * 1.2) / F64(needed.size)
  }

  aim = Aim {}.toward(middle)
  spin = (80.0 / aim.flight_seconds()).round().to_int_clamped(0, 100)
  mesh = Mesh.all.last_where(mesh => needed.all(one => mesh.holds(one.fish)))
  (Aim { ..aim, spin }, mesh else panic("some mesh holds every order"))
}

// Throws each time that the schools meet, and returns whether supper was caught.
fn fish_evening(edit season: Season) -> Bool {
  var evening = season.resume()
  while season.play(:throw) {
    while evening.seconds < 9.0 + 24.0 * F64(evening.throws) { evening.step(step) }
    (aim, mesh) = choose_throw(evening)
    expect season.play(:land(play(edit evening, aim, mesh, step: step).caught))
    expect season.ledger == evening.ledger and season.throws == evening.throws
  }

  season.ledger.is_order_filled()
}

test "seasons 1, 2 and 3 can each be played through with all seven suppers caught" {
  set_time_limit(120s)
  var season = Season(each<SeasonNumber>(1, 2, 3))
  for _ in 0..7 {
    expect fish_evening(edit season)
    _ = season.play(:move_on)
  }

  expect season.is_settled()
}
