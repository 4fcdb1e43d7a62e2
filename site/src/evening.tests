import ./rule_helpers { cove, good_throw, play, resting, tick, wild_throw }
import ./ledger { Status }
import ./order { Line }

// The mullet are 22, 32 and 42 cm long.
fn three_mullet(wanted: Size) -> Evening {
  cove([Line { kind: :mullet, count: wanted, min_length: 30 }], [resting(:mullet, 3)])
}

fn lengths(evening: Evening, status: Status) -> List<Int> {
  evening.ledger.listed_as(status).map(fish => fish.length).sorted()
}

test "a good throw fills the order, and that ends the evening" {
  var evening = three_mullet(2)
  _ = play(edit evening, good_throw, :medium)
  expect lengths(evening, :kept) == [32, 42] and lengths(evening, :released) == [22]
  evening.gather_net()
  expect not evening.can_throw() and evening.throws == 1
}

test "a fish that's too small for the mesh swims on" {
  var evening = three_mullet(2)
  _ = play(edit evening, good_throw, :wide)
  expect lengths(evening, :swimming) == [22] and lengths(evening, :released) == []
}

test "nothing is caught until the weights meet the bottom" {
  var evening = three_mullet(2)
  evening.throw(good_throw, :medium)
  while evening.phase is :casting(_) {
    expect lengths(evening, :swimming).size == 3
    evening.step(tick)
  }

  // It flies for 1.25 s, and sinks 1.5 m at 1.1 m a second.
  expect evening.seconds.is_near(2.614, tick) and lengths(evening, :swimming) == []
}

test "a bass near the rim is covered, but gets out underneath" {
  var evening =
    cove([Line { kind: :bass, count: 1, min_length: 0 }], [resting(:bass, 1, x: 1.5)], depth: 2.5)
  cast = play(edit evening, good_throw, :fine)
  expect cast.covered == [0] and cast.caught == []
}

test "a released fish isn't caught again" {
  var evening = three_mullet(3)
  expect play(edit evening, good_throw, :medium).caught == [0, 1, 2]
  expect play(edit evening, good_throw, :medium).caught == []
}

test "a net that's out can't be thrown again" {
  var evening = three_mullet(2)
  evening.throw(good_throw, :medium)
  evening.throw(wild_throw, :wide)
  expect evening.throws == 1
  expect evening.phase is :casting(cast) and cast.net.aim == good_throw
}

test "the light goes after five throws" {
  var evening = three_mullet(2)
  for _ in 0..5 {
    expect evening.wants_another_throw()
    _ = play(edit evening, wild_throw, :medium)
  }

  expect not evening.wants_another_throw() and evening.throws == 5
}

test "a big fish only ever crosses the ring below the weights" (spin: u8, offset: u8, mesh: Mesh) {
  x = F64(offset) / 100.0
  schools = [resting(:bass, 2, x: x), resting(:mullet, 3, x: -x), resting(:flounder, 1, x: x)]
  var evening = cove([Line { kind: :bass, count: 1, min_length: 0 }], schools, depth: 2.2)
  evening.throw(Aim { spin: Int(spin) % 101 }, mesh)
  while copy evening.phase is :casting(before) {
    places = evening.swimmers.map(swimmer => swimmer.place)
    evening.step(tick)
    net = match evening.phase {
      :casting(cast) | :hauling(cast, _) => cast.net
      else => panic("the net came back without being hauled")
    }

    for id, swimmer in evening.swimmers {
      has_crossed = before.net.surrounds(places[id]) != net.surrounds(swimmer.place)
      if before.net.stage == :sinking and has_crossed and swimmer.fish.length > mesh.gap {
        expect swimmer.height < net.height
      }
    }
  }
}

test "a fish that another tab lands from under a sinking net is neither caught nor an escape" {
  var evening = three_mullet(3), other = three_mullet(3).ledger
  evening.throw(good_throw, :medium)
  while evening.seconds < 1.5 { evening.step(tick) }
  other.land([1])
  expect evening.catch_up(other, 2)
  cast = play(edit evening, good_throw, :medium)
  expect cast.covered == [0, 2] and cast.caught == [0, 2] and evening.throws == 2
}

test "an evening won't catch up with one that has fewer throws, or a landed fish swimming" {
  var evening = three_mullet(3)
  _ = play(edit evening, good_throw, :medium)
  landed = copy evening.ledger
  expect not evening.catch_up(landed, 0) and not evening.catch_up(three_mullet(3).ledger, 2)
  expect evening.catch_up(landed, 1)
}
