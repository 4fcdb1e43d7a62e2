// The net, from the moment that it leaves the hand until its weights meet the bottom.
import ./aim { Aim, bundled_radius }
import ./fish { Fish }
import ./space { Point, mix }

pub const hand_height = 1.7

// The ring loses this share of its landing radius for each meter that it sinks.
const closing_rate = 0.13

// A fish that's no longer than the gap, in centimeters, slips through. A finer mesh has more twine
// to drag, so it sinks fewer meters in a second.
pub table Mesh | label: Str | gap: Int | sink_speed: F64 {
  fine         | "Fine"     | 11       | 0.85
  medium       | "Medium"   | 20       | 1.1
  wide         | "Wide"     | 30       | 1.45
}

pub fn Mesh.holds(self, fish: Fish) -> Bool { fish.length > @gap }

pub type Stage = flying | sinking | on_bottom

// The center, the radius and the height are those of the ring of weights. The surface is at 0.
pub data Net {
  aim: Aim,
  mesh: Mesh,
  seconds: F64 = 0.0,
  stage: Stage = :flying,
  center: Point = Point {},
  radius: F64 = bundled_radius,
  height: F64 = hand_height,
}

pub fn Net.surrounds(self, place: Point) -> Bool { @center.distance_to(place) < @radius }

pub fn radius_at_depth(aim: Aim, depth: F64) -> F64 {
  // In water as deep as the cove's, the ring draws inward as it sinks, but never shuts.
  claim if 0.0 <= depth <= 7.0 { 0.0 < result <= aim.landing_radius() }
  claim if 0.01 <= depth <= 7.0 { result < aim.landing_radius() }

  aim.landing_radius() * (1.0 - closing_rate * depth)
}

// Where the ring is, and how high, when a share of its flight has passed. The air slows it, so it
// comes down more steeply than it went up.
pub fn along_flight(aim: Aim, share: F64) -> (Point, F64) {
  peak = 0.8 + aim.distance() * 0.12
  height = hand_height * (1.0 - share) + 4.0 * peak * share * (1.0 - share)
  (aim.target() * (share * mix(1.45, 1.0, share)), height)
}

// Whether a throw has had time to fly, and then to sink this far.
pub spec fn has_met_bottom(aim: Aim, mesh: Mesh, seconds: F64, depth: F64) -> Bool {
  not (seconds < aim.flight_seconds())
    and (seconds - aim.flight_seconds()) * mesh.sink_speed >= depth
}

// The same net a little later, in water of this depth.
pub fn Net.after(self, elapsed: F64, depth: F64) -> Net {
  claim result.mesh == @mesh and result.aim == @aim
  claim identical(result.seconds, @seconds + elapsed)
  claim (result.stage == :flying) == (result.seconds < @aim.flight_seconds())
  claim (result.stage == :on_bottom) == has_met_bottom(@aim, @mesh, result.seconds, depth)

  // It comes down where it was aimed, and sinks straight.
  claim if result.stage != :flying { identical(result.center, @aim.target()) }
  claim if result.stage == :on_bottom {
    result.height == -depth and identical(result.radius, radius_at_depth(@aim, depth))
  }

  seconds = @seconds + elapsed
  if seconds < @aim.flight_seconds() {
    (center, height) = along_flight(@aim, seconds / @aim.flight_seconds())
    return Net {
      ..self,
      seconds,
      stage: :flying,
      center,
      radius: @aim.radius_after(seconds),
      height,
    }
  }

  fall = (seconds - @aim.flight_seconds()) * @mesh.sink_speed
  (stage, sunk) = if fall >= depth { (Stage.on_bottom, depth) } else { (Stage.sinking, fall) }
  radius = radius_at_depth(@aim, sunk)
  Net { ..self, seconds, stage, center: @aim.target(), radius, height: -sunk }
}

// The mesh trails above the weights in a dome. This is its height at a share of the way from the
// middle to the rim.
pub fn Net.roof_at(self, share: F64) -> F64 {
  rise = if @stage == :flying { min(0.6, @height * 0.4) } else { -@height * 0.8 }
  @height + rise * (1.0 - share * share)
}
