// Helpers for the tests of the rules, which open no page.
import ./aim { Aim }
import ./evening { Cast, Evening }
import ./fish { Kind }
import ./net { Mesh }
import ./order { Line, Order }
import ./plan { Plan, School }
import ./space { Point }
import ./stock { Stock }
import ./swimming { Route }
import ./week { Day }

pub const tick = 1.0 / 60.0

// This lands fully open, 8 m straight out.
pub const good_throw = Aim { spin: 64 }
pub const wild_throw = Aim { direction: 45, strength: 100, spin: 0 }

// A tight school that holds still where the good throw lands, or to the right of that.
pub fn resting(kind: Kind, count: Size, x: F64 = 0.0) -> School {
  route = Route { center: Point { x, y: 8.0 }, reach: Point {}, lap_seconds: 30.0, start: 0.0 }
  School { kind, count, spread: 0.3, route }
}

pub fn cove(lines: List<Line>, schools: List<School>, depth: F64 = 1.5) -> Evening {
  Evening(Plan { dish: "", hint: "", order: Order(lines), depth, schools })
}

// A day's evening, once this many seconds have passed with the net in hand.
pub fn evening_after(day: Day, seconds: Int, step: F64 = tick) -> Evening {
  var evening = Evening(day.plan())
  for _ in 0..(F64(seconds) / step).round().to_int_clamped() { evening.step(step) }
  evening
}

// Throws, and waits until the haul is laid out.
pub fn play(edit evening: Evening, aim: Aim, mesh: Mesh, step: F64 = tick) -> Cast {
  evening.gather_net()
  evening.throw(aim, mesh)
  loop {
    evening.step(step)
    if evening.phase is :laid_out(cast) { return cast }
  }
}

// The ids of the fish that have these lengths. The stock is a season's first unless one is given.
pub fn ids_of(kind: Kind, lengths: [Int], stock: Stock = Stock()) -> List<Int> {
  lengths.map(length => {
    stock.fish.find_where(one => one.kind == kind and one.length == length)
      else panic("it's in the cove")
  })
}
