// What an evening of a season has earned.
import ./evening { throws_allowed }
import ./ledger { Entry, Ledger }

pub const release_cost = 10
pub const order_points = 50
pub const points_per_throw_left = 20

// `kept` and `released` count fish, and the rest are points.
pub data Score {
  kept: Int,
  released: Int,
  for_kept: Int,
  for_released: Int,
  for_order: Int,
  for_throws_left: Int,
}

pub spec fn worth(entry: Entry) -> Int {
  match entry.status {
    :swimming => 0
    :kept => entry.fish.length
    :released => -10
  }
}

// The owner's rule, fish by fish.
pub spec fn earned(ledger: Ledger, throws: Int) -> Int {
  ledger.entries.sum(worth) + if ledger.is_order_filled() { 50 + 20 * (5 - throws) } else { 0 }
}

proof fn worth_by_status(entries: [Entry]) {
  claim entries.sum(worth)
    == entries.filter(entry => entry.status == :kept).sum(entry => entry.fish.length)
      - 10 * entries.count(entry => entry.status == :released)

  if entries.size > 0 { worth_by_status(entries[..entries.size - 1]) }
}

pub fn Score.of(ledger: Ledger, throws: Int) -> Score {
  proved require 0 <= throws <= throws_allowed
  claim result.points() == earned(ledger, throws)

  proof worth_by_status(ledger.entries)
  (kept, released) = (ledger.listed_as(:kept), ledger.listed_as(:released))
  is_filled = ledger.is_order_filled()
  Score {
    kept: kept.size,
    released: released.size,
    for_kept: kept.sum(fish => fish.length),
    for_released: -release_cost * released.size,
    for_order: if is_filled { order_points } else { 0 },
    for_throws_left: if is_filled { points_per_throw_left * (throws_allowed - throws) } else { 0 },
  }
}

pub fn Score.points(self) -> Int { @for_kept + @for_released + @for_order + @for_throws_left }
