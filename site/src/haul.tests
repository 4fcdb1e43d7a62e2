import ./aim { Aim, Percent }
import ./evening { Evening }
import ./rule_helpers { cove, evening_after, good_throw, play, resting }
import ./net { Mesh, Net }
import ./order { Line }
import ./week { Day }

const supper = Order([
  Line { kind: :mullet, count: 1, min_length: 30 },
  Line { kind: :flounder, count: 1, min_length: 30 },
])

// The net covered all of these. The two sardines and the bass got away.
fn mixed_haul() -> Haul {
  var ledger = Ledger(supper, [
    (:mullet, 25), (:bream, 22), (:mullet, 40), (:mullet, 33), (:sardine, 12), (:sardine, 15),
    (:bass, 50),
  ])
  cast = Cast {
    net: Net { aim: Aim {}, mesh: :medium },
    covered: [0, 1, 2, 3, 4, 5, 6],
    dived: [6],
    caught: [0, 1, 2, 3],
  }

  ledger.land(cast.caught)
  Haul.of(cast, ledger)
}

expect mixed_haul().kinds(supper) == [:mullet, :flounder, :bream]

test "each fish is marked as kept, spare or short" {
  marks =
    mixed_haul().longest_first(:mullet).map(entry => (entry.fish.length, verdict_on(entry, supper)))
  expect marks == [(40, :kept), (33, :spare), (25, :short)]
  expect verdict_on(mixed_haul().longest_first(:bream)[0], supper) == :spare
}

test "the story accounts for every fish that the net covered" {
  expect mixed_haul().story()
    == "You caught 4, kept 1 and released 3. "
      + "On the way down, 1 dived out under the weights and 2 slipped through the mesh."
}

test "every bass that gets out underneath is counted, and so is every sardine that slips through" {
  schools = [resting(:bass, 3, x: 1.6), resting(:sardine, 4), resting(:mullet, 2, x: 9.0)]
  var evening = cove(copy supper.lines, schools, depth: 2.5)
  cast = play(edit evening, good_throw, :medium)
  expect cast.covered == [0, 1, 2, 3, 4, 5, 6]
  expect Haul.of(cast, evening.ledger).story()
    == "The net came up empty. "
      + "On the way down, 3 dived out under the weights and 4 slipped through the mesh."
}

test "a fish that swims in under the weights is caught, and hides no escape" {
  var ledger = Ledger(supper, [(:mullet, 35), (:mullet, 40)])
  ledger.land([1])
  cast = Cast { net: Net { aim: Aim {}, mesh: :medium }, covered: [0], dived: [0], caught: [1] }
  expect Haul.of(cast, ledger).story()
    == "You caught 1, kept 1 and released 0. On the way down, 1 dived out under the weights."
}

test "the story counts the kept and the released, however large the haul" (wanted: u8, extra: u8) {
  (kept, released) = (Int(wanted) + 1, Int(extra))
  order = Order([Line { kind: :sardine, count: kept, min_length: 13 }])
  var ledger = Ledger(order, List.filled(kept + released, (Kind.sardine, 15)))
  caught = List.filled_by(kept + released, id => id)
  ledger.land(caught)
  expect Haul.of(Cast { net: Net { aim: Aim {}, mesh: :fine }, caught }, ledger).story()
    == "You caught {kept + released}, kept {kept} and released {released}."
}

fn story_of(day: Day, seconds: Int, mesh: Mesh, aim: Aim) -> Text {
  var evening = evening_after(day, seconds)
  cast = play(edit evening, aim, mesh)
  Haul.of(cast, evening.ledger).story()
}

test "a small fish that leaves below the weights is said to have dived" {
  expect story_of(:tuesday, 0, :wide, Aim { direction: -20, strength: 50, spin: 64 })
    == "The net came up empty. On the way down, 3 dived out under the weights."
  expect story_of(:tuesday, 0, :medium, Aim { direction: 0, strength: 50, spin: 64 })
    == "You caught 5, kept 0 and released 5. "
      + "On the way down, 4 dived out under the weights and 2 slipped through the mesh."
  expect story_of(:saturday, 9, :fine, Aim { direction: -3, strength: 39, spin: 68 })
    == "You caught 21, kept 9 and released 12. "
      + "On the way down, 17 dived out under the weights and 2 slipped through the mesh."
}

// Six of these are still inside the ring.
test "a small fish slips through whether or not it has left when the weights meet the bottom" {
  expect story_of(:tuesday, 9, :wide, Aim { direction: -9, strength: 26, spin: 74 })
    == "The net came up empty. On the way down, 28 slipped through the mesh."
}

// Throws, and keeps the evening as it was after each step, until the weights meet the bottom.
fn filmed(edit evening: Evening, aim: Aim, mesh: Mesh) -> List<Evening> {
  evening.throw(aim, mesh)
  var film = List<Evening>()
  loop {
    film.push(evening)
    if evening.phase is :hauling(_, _) { return film }
    evening.step(0.02)
  }
}

fn cast_in(frame: Evening) -> Cast {
  match frame.phase {
    :casting(cast) | :hauling(cast, _) => cast
    else => panic("the net is out in every frame")
  }
}

// A plain model of the escapes, which looks back through the film for each fish's last exit. It
// gives how many dived out, and how many slipped through.
fn escapes_in(film: [Evening]) -> (Int, Int) {
  nets = film.map(frame => cast_in(frame).net)
  splash = nets.find_where(net => net.stage != :flying) else panic("the net comes down")
  last = film.size - 1
  var dived = 0, slipped = 0
  for fish in film[0].ledger.listed_as(:swimming) {
    track = film.map(frame => frame.swimmers[fish.id])
    is_caught = film[last].ledger.entries[fish.id].status != :swimming
    if is_caught or not nets[splash].surrounds(track[splash - 1].place) { continue }

    var last_inside = last
    while last_inside >= splash and not nets[last_inside].surrounds(track[last_inside].place) {
      last_inside -= 1
    }

    if last_inside < last and track[last_inside + 1].height < nets[last_inside + 1].height {
      dived += 1
    } else {
      expect fish.length <= nets[last].mesh.gap
      slipped += 1
    }
  }

  (dived, slipped)
}

// Each throw is aimed at a fish, so that the net has some to lose.
test "through a whole evening, each escape is told by the way that the fish went" (
  day: Day,
  quarry: u8,
  spin: Percent,
  mesh: Mesh,
) {
  set_time_limit(120s)
  var evening = Evening(day.plan())
  while evening.can_throw() {
    target = evening.swimmers[Int(quarry) * (evening.throws + 1) % evening.swimmers.size]
    film = filmed(edit evening, Aim { spin }.toward(target.place), mesh)
    haul = Haul.of(cast_in(evening), evening.ledger)
    expect (haul.dived_under, haul.slipped_through) == escapes_in(film)
    while evening.phase is not :laid_out(_) { evening.step(0.02) }
    evening.gather_net()
  }
}
