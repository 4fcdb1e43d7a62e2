// How fish school, take fright and run into the net. Nothing here decides whether one is caught.
import math { tau }
import ./fish { Fish, Kind }
import ./net { Net }
import ./space { Point, far_shallows, mix }

// A fish keeps this far above the sand, so the gap under the weights shuts just before they land.
const belly_room = 0.1
const elbow_room = 0.42
const mesh_room = 0.12
const splash_carries = 2.2
const panic_carries = 1.0
const fright_seconds = 2.4

// Speeds are in meters a second. A level of 0 is the surface and 1 is the bottom. A fish bolts once
// it's `nerve` meters inside a shadow, and `agility` is how fast it changes speed.
data Habits { level: F64, bolt: F64, dive: F64, nerve: F64, agility: F64 }

table habits_of(kind: Kind) -> Habits {
  :sardine  => Habits { level: 0.18, bolt: 2.0, dive: 0.22, nerve: 0.4, agility: 1.8 }
  :mullet   => Habits { level: 0.22, bolt: 2.3, dive: 0.38, nerve: 0.3, agility: 1.8 }
  :bream    => Habits { level: 0.4, bolt: 1.5, dive: 0.28, nerve: 0.5, agility: 1.1 }
  :bass     => Habits { level: 0.28, bolt: 2.6, dive: 0.45, nerve: 0.0, agility: 1.7 }
  :flounder => Habits { level: 0.93, bolt: 0.5, dive: 0.2, nerve: 1.0, agility: 0.6 }
}

// A school patrols an oval. It starts at a share of the way round, and goes clockwise if its lap
// is negative.
pub data Route { center: Point, reach: Point, lap_seconds: F64, start: F64 }

pub fn Route.place_at(self, seconds: F64) -> Point {
  turn = Point.at_angle(tau * (@start + seconds / @lap_seconds))
  @center + Point { x: turn.x * @reach.x, y: turn.y * @reach.y }
}

pub data Swimmer {
  fish: Fish,
  route: Route,
  // Where it likes to be, measured from the middle of its school.
  station: Point,
  place: Point,
  height: F64,
  velocity: Point,
  heading: F64,
  tail_beat: F64,
  // It runs from the threat for this many more seconds.
  fright: F64 = 0.0,
  threat: Point = Point {},
}

// What the fish have around them at one moment.
pub data Water { depth: F64, seconds: F64, net: Net? = none }

pub fn Swimmer.new(fish: Fish, route: Route, station: Point, depth: F64) -> Swimmer {
  velocity = route.place_at(0.5) - route.place_at(-0.5)
  Swimmer {
    fish,
    route,
    station,
    place: route.place_at(0.0) + station,
    height: resting_height(fish, Water { depth, seconds: 0.0 }),
    velocity,
    heading: velocity.angle(),
    tail_beat: F64(fish.id),
  }
}

fn resting_height(fish: Fish, water: Water) -> F64 {
  drift = 0.08 * (water.seconds * 0.4 + F64(fish.id) * 2.1).sin()
  max(-water.depth * (habits_of(fish.kind).level + drift), belly_room - water.depth)
}

// The same fish a moment later. The others may include itself.
pub fn Swimmer.after(self, elapsed: F64, water: Water, others: [Swimmer]) -> Swimmer {
  var next = copy self
  next.fright = max(0.0, @fright - elapsed)
  next.look_around(water, others)
  next.swim(elapsed, water, @room_from(others))
  next
}

fn Swimmer.look_around(edit self, water: Water, others: [Swimmer]) {
  if water.net is some(net) and @notices(net) {
    @fright = fright_seconds
    @threat = net.center
    return
  }

  if @fright > 0.0 { return }
  if others.first_where(other => other.spreads_panic_to(@place)) is some(neighbor) {
    @fright = neighbor.fright * 0.8
    @threat = neighbor.threat
  }
}

// In the air the net is a shadow, and in the water it's a splash, which carries further.
fn Swimmer.notices(self, net: Net) -> Bool {
  margin = if net.stage == :flying { -habits_of(@fish.kind).nerve } else { splash_carries }
  net.center.distance_to(@place) < net.radius + margin
}

// Each fish passes on less fright than it was given, so a panic dies out.
fn Swimmer.spreads_panic_to(self, place: Point) -> Bool {
  @fright > fright_seconds / 2.0
    and @velocity.length() > 1.2
    and @place.distance_to(place) < panic_carries
}

fn Swimmer.room_from(self, others: [Swimmer]) -> Point {
  var push = Point {}
  for other in others {
    if other.fish.id == @fish.id or other.fish.kind != @fish.kind { continue }
    gap = other.place.distance_to(@place)
    if gap < elbow_room {
      push += (@place - other.place).with_length(1.0 - gap / elbow_room)
    }
  }

  push
}

fn Swimmer.wanted_velocity(self, seconds: F64) -> Point {
  bolt = habits_of(@fish.kind).bolt
  if @fright > 0.0 {
    return (@place - @threat).with_length(bolt * min(1.0, 0.3 + @fright))
  }

  ahead = @route.place_at(seconds + 1.5) + @station
  wander = Point.at_angle(seconds * 0.7 + F64(@fish.id) * 1.7) * 0.14
  ((ahead + wander - @place) / 1.5).limited_to(bolt * 0.75)
}

fn Swimmer.swim(edit self, elapsed: F64, water: Water, push: Point) {
  habits = habits_of(@fish.kind)
  change = @wanted_velocity(water.seconds) + push - @velocity
  @velocity += change.limited_to(habits.agility * elapsed)
  @place += @velocity * elapsed

  goal = if @fright > 0.0 { belly_room - water.depth } else { resting_height(@fish, water) }
  @height += (goal - @height).clamp(-habits.dive * elapsed, habits.dive * elapsed)

  @heading = (Point.at_angle(@heading) + @velocity * (12.0 * elapsed)).angle()
  @tail_beat += elapsed * mix(4.0, 12.0, @velocity.length() + @fright * 0.5)
}

// Above its weights the net is a wall to any fish that the mesh holds, so such a fish stays on the
// side where it was. Below them there's a gap, which it can cross either way.
pub fn Swimmer.meet_mesh(edit self, net: Net, was_inside: Bool) {
  if @height < net.height or not net.mesh.holds(@fish) { return }
  offset = @place - net.center
  if was_inside {
    inside = offset.limited_to(max(0.0, net.radius - mesh_room))
    @place = net.center + inside
    @height = min(@height, net.roof_at(inside.length() / net.radius))
  } else if offset.length() < net.radius + 0.01 {
    @place = net.center + offset.with_length(net.radius + 0.01)
  }
}

// A fish that reaches the shallows turns along them.
pub fn Swimmer.meet_shallows(edit self) {
  if @place.y > far_shallows {
    @place.y = far_shallows
    @velocity.y = min(@velocity.y, 0.0)
  }
}
