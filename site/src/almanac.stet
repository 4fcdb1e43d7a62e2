// What a season's number decides about each of its evenings: the tide, the routes and the order.
import random { Rng }
import ./fish { Kind }
import ./kitchen { can_fill, dish_for, draw_order, hint_for }
import ./plan { Plan, oval, school }
import ./space { Point, mix }
import ./stock { Stock, school_size }
import ./swimming { Route }

pub type SeasonNumber = Int where 1 <= it <= 9999

pub fn read_season_number(typed: Str) -> SeasonNumber? {
  SeasonNumber.of(try typed.trim().bytes.parse_digits(10))
}

table kinds_wanted(evening: Int) -> Size {
  1..=2 => 1
  3..=5 => 2
  else  => 3
}

// A saved season is rebuilt from its number, so a change to the order's draw would spoil it.
pub fn plan_for(number: SeasonNumber, evening: Int, stock: Stock) -> Plan {
  claim every line in result.order.lines { can_fill(stock, line) }
  claim 1.6 <= result.depth <= 2.6

  var rng = random.stream(number, evening)
  order = draw_order(stock, kinds_wanted(evening), edit rng)
  depth = F64(rng.between(16, 26)) / 10.0
  meeting = Point { x: draw(-2.5, 2.5, edit rng), y: draw(6.5, 9.0, edit rng) }
  schools = Kind.all.map(kind => {
    aside = draw_place_aside(meeting, edit rng)
    place = if order.count_of(kind) > 0 { meeting } else { aside }
    school(school_size(kind), kind, draw_route(kind, place, edit rng))
  })

  Plan { dish: dish_for(order), hint: hint_for(order), order, depth, schools }
}

fn draw(low: F64, high: F64, edit rng: Rng) -> F64 { mix(low, high, rng.float()) }

// A school that wasn't ordered may cross the others, but is out of the way when they meet.
fn draw_place_aside(meeting: Point, edit rng: Rng) -> Point {
  side = if rng.below(2) == 0 { -1.0 } else { 1.0 }
  Point { x: meeting.x + side * draw(3.5, 5.0, edit rng), y: draw(6.5, 9.0, edit rng) }
}

// The oval lies toward the middle of the cove from this place, so that it stays in the picture.
fn draw_route(kind: Kind, place: Point, edit rng: Rng) -> Route {
  turn = draw(-0.25, 0.25, edit rng) + if place.x < 0.0 { 0.5 } else { 0.0 }
  reach = (draw(0.75, 1.0, edit rng) * roaming(kind).0, draw(0.75, 1.0, edit rng) * roaming(kind).1)
  oval(at: (place.x, place.y), turn: turn, reach: reach, clockwise: rng.below(2) == 0)
}

// The widest oval that a kind patrols, in meters across the cove and out to sea.
table roaming(kind: Kind) -> (F64, F64) {
  :sardine  => (3.6, 1.8)
  :bream    => (3.0, 1.7)
  :mullet   => (4.0, 1.7)
  :flounder => (0.6, 0.4)
  :bass     => (4.4, 1.8)
}
