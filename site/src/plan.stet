// What an evening starts with: the supper order, the tide, and the schools in the cove.
import math { tau }
import random
import ./fish { Kind }
import ./order { Order }
import ./space { Point }
import ./swimming { Route }

const golden_angle = 2.39996

// Every school takes as long over a lap, so schools that meet once go on meeting. That's what lets
// one throw fill an order for several kinds.
const lap_seconds = 24.0
const first_meeting = 10.0

// The spread is the school's radius, in meters.
pub data School { kind: Kind, count: Size, spread: F64, route: Route }

pub data Plan { dish: Text, hint: Text, order: Order, depth: F64, schools: List<School> }

pub data Resident { kind: Kind, length: Int, route: Route, station: Point }

// A plan always has the same fish, so one try at an evening can be compared with another.
pub fn Plan.residents(self) -> List<Resident> { @schools.flat_map(school => school.residents()) }

// The lengths run evenly from the kind's longest to its shortest, so that there's always a fair
// share of big ones. They're shuffled, so that those aren't all in the middle of their school.
pub fn even_lengths(kind: Kind, count: Size) -> List<Int> {
  range = kind.longest - kind.shortest
  var lengths = List.filled_by(count, i => kind.longest - range * i / max(1, count - 1))
  var rng = random.new(count)
  rng.shuffle(edit lengths)
  lengths
}

// The fish are dealt out on a sunflower's spiral.
fn School.residents(self) -> List<Resident> {
  lengths = even_lengths(@kind, @count)
  List.filled_by(@count, i => {
    radius = @spread * ((F64(i) + 0.5) / F64(@count)).sqrt()
    station = Point.at_angle(F64(i) * golden_angle) * radius
    Resident { kind: @kind, length: lengths[i], route: @route, station }
  })
}

// Bigger fish keep further apart.
pub fn school(count: Size, kind: Kind, route: Route) -> School {
  School { kind, count, spread: F64(count).sqrt() * (0.14 + F64(kind.longest) * 0.0045), route }
}

// A route that's at this place, and at this share of the way round, when the schools meet.
pub fn oval(at: (F64, F64), turn: F64, reach: (F64, F64), clockwise: Bool = false) -> Route {
  lap = if clockwise { -lap_seconds } else { lap_seconds }
  outward = Point.at_angle(tau * turn)
  Route {
    center: Point { x: at.0 - outward.x * reach.0, y: at.1 - outward.y * reach.1 },
    reach: Point { x: reach.0, y: reach.1 },
    lap_seconds: lap,
    start: turn - first_meeting / lap,
  }
}
