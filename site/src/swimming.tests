import ./aim { Aim }
import ./net { Mesh }

const tick = 0.02

const patrol = Route {
  center: Point { y: 8.0 },
  reach: Point { x: 4.0, y: 2.0 },
  lap_seconds: 28.0,
  start: 0.0,
}

fn mullet(place: Point, height: F64 = -0.5, length: Int = 30) -> Swimmer {
  calm = Swimmer(Fish { id: 0, kind: :mullet, length }, patrol, Point {}, 2.0)
  Swimmer { ..calm, place, height, velocity: Point {} }
}

// It lands 8 m out after 1.25 s, with a radius of 2.4 m.
fn net_after(seconds: F64, mesh: Mesh = :medium) -> Net {
  Net { aim: Aim { spin: 64 }, mesh }.after(seconds, 2.0)
}

fn swum(take swimmer: Swimmer, ticks: Int, net: Net? = none) -> Swimmer {
  var next = swimmer
  for i in 0..ticks {
    next = next.after(tick, Water { depth: 2.0, seconds: F64(i) * tick, net }, [])
  }

  next
}

test "a calm fish follows its route" {
  quarter_lap = swum(mullet(Point { x: 4.0, y: 8.0 }), 350)
  expect quarter_lap.place.distance_to(Point { y: 10.0 }) < 0.5 and quarter_lap.fright == 0.0
}

test "a fish in the shadow bolts outward and dives" {
  fled = swum(mullet(Point { x: 1.0, y: 8.0 }), 50, net: net_after(1.24))
  expect fled.place.x > 1.7 and fled.height.is_near(-0.88, 0.001)
}

test "a fish beside the net misses the shadow, but bolts from the splash" {
  beside = mullet(Point { x: 3.5, y: 8.0 })
  expect swum(beside, 1, net: net_after(1.24)).fright == 0.0
  expect swum(beside, 1, net: net_after(1.26)).fright > 0.0
}

test "panic spreads to a neighbor, and then wears off" {
  bolting = Swimmer { ..mullet(Point { y: 8.0 }), fright: 2.0, velocity: Point { x: 2.0 } }
  neighbor = mullet(Point { y: 8.6 }).after(tick, Water { depth: 2.0, seconds: 0.0 }, [bolting])
  expect neighbor.fright > 0.0 and swum(neighbor, 100).fright == 0.0
}

test "above the weights, a big fish can get neither out nor in" {
  net = net_after(2.25)
  var leaving = mullet(Point { x: 2.2, y: 8.0 }), entering = mullet(Point { x: 1.9, y: 8.0 })
  leaving.meet_mesh(net, true)
  entering.meet_mesh(net, false)
  expect net.surrounds(leaving.place) and not net.surrounds(entering.place)
}

test "a fish gets out under the weights, or through a mesh that's too wide for it" {
  net = net_after(2.25, mesh: :wide)
  var deep = mullet(Point { x: 2.2, y: 8.0 }, height: -1.6, length: 40)
  var small = mullet(Point { x: 2.2, y: 8.0 }, length: 30)
  deep.meet_mesh(net, true)
  small.meet_mesh(net, true)
  expect not net.surrounds(deep.place) and not net.surrounds(small.place)
}
