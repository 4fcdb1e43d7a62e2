// What an evening starts with: the supper order, the tide, and the schools in the cove.
import random
import ./fish { Kind }
import ./order { Order }
import ./space { Point }
import ./swimming { Route }

const golden_angle = 2.39996

// The spread is the school's radius, in meters.
pub data School { kind: Kind, count: Size, spread: F64, route: Route }

pub data Plan { dish: Text, hint: Text, order: Order, depth: F64, schools: List<School> }

pub data Resident { kind: Kind, length: Int, route: Route, station: Point }

// A plan always has the same fish, so one try at an evening can be compared with another.
pub fn Plan.residents(self) -> List<Resident> { @schools.flat_map(school => school.residents()) }

// The lengths run evenly from the kind's longest to its shortest, so that there's always a fair
// share of big ones. The fish are then dealt out on a sunflower's spiral.
fn School.residents(self) -> List<Resident> {
  range = @kind.longest - @kind.shortest
  var lengths = List.filled_by(@count, i => @kind.longest - range * i / max(1, @count - 1))
  var rng = random.new(@count)
  rng.shuffle(edit lengths)
  List.filled_by(@count, i => {
    radius = @spread * ((F64(i) + 0.5) / F64(@count)).sqrt()
    station = Point.at_angle(F64(i) * golden_angle) * radius
    Resident { kind: @kind, length: lengths[i], route: @route, station }
  })
}
