// The list of every fish in the cove, and what has become of it. Only this file can change it.
import ./fish { Fish, Kind }
import ./order { Order }

pub table Status | label: Str {
  swimming       | "Swimming"
  kept           | "Kept"
  released       | "Released"
}

pub data Entry { fish: Fish, status: Status }

pub type Ledger { pub readonly order: Order, pub readonly entries: List<Entry> }
  // A fish's id is its place in the list, so no fish is there twice.
  claim every id in 0..@entries.size { @entries[id].fish.id == id }
  // Nothing is kept that the kitchen didn't ask for.
  claim every entry in @entries {
    if entry.status == :kept { @order.accepts(entry.fish) }
  }
  claim every kind: Kind { count_kept(@entries, kind) <= @order.count_of(kind) }
  // No fish is thrown back while the supper still needs it.
  claim every entry in @entries {
    if entry.status == :released and @order.accepts(entry.fish) {
      count_kept(@entries, entry.fish.kind) == @order.count_of(entry.fish.kind)
    }
  }

fn count_kept(entries: [Entry], kind: Kind) -> Int {
  entries.count(entry => entry.status == :kept and entry.fish.kind == kind)
}

// Numbers the fish, which are given by kind and length, and lists them all as swimming.
pub fn Ledger.new(order: Order, stock: [(Kind, Int)]) -> Ledger {
  claim result.order == order and result.entries.size == stock.size
  claim every id, entry in result.entries { (entry.fish.kind, entry.fish.length) == stock[id] }
  claim every entry in result.entries { entry.status == :swimming }

  var entries = List<Entry>()
  for id, (kind, length) in stock {
    entries.push(Entry { fish: Fish { id, kind, length }, status: :swimming })
  }

  Ledger { order, entries }
}

pub fn Ledger.listed_as(self, status: Status) -> List<Fish> {
  @entries.filter(entry => entry.status == status).map(entry => entry.fish)
}

// The three lists that the page shows add up to all the fish, and each fish is on just its own.
pub proof fn every_fish_is_listed_once(ledger: Ledger) {
  claim ledger.entries.size
    == ledger.listed_as(:swimming).size
      + ledger.listed_as(:kept).size
      + ledger.listed_as(:released).size
  claim every entry in ledger.entries {
    every status: Status {
      ledger.listed_as(status).has(entry.fish) == (entry.status == status)
    }
  }
}

pub fn Ledger.kept_of(self, kind: Kind) -> Int {
  // The count that's set against the order agrees with the list of kept fish.
  claim result == @listed_as(:kept).count(fish => fish.kind == kind)

  count_kept(@entries, kind)
}

pub fn Ledger.is_order_filled(self) -> Bool {
  claim result == every line in @order.lines { @kept_of(line.kind) >= line.count }

  @order.lines.all(line => @kept_of(line.kind) >= line.count)
}

// Whether this is the same list as an earlier one, but for fish that have been landed since.
pub fn Ledger.follows_from(self, earlier: Ledger) -> Bool {
  @order == earlier.order
    and @entries.size == earlier.entries.size
    and earlier.entries.all(entry => {
      now = @entries[entry.fish.id]
      now.fish == entry.fish and (entry.status == :swimming or now.status == entry.status)
    })
}

// Two swimming fish of one kind were landed, and the first was kept but the second wasn't.
pub spec fn is_chosen_over(before: [Entry], after: [Entry], kept: Int, released: Int) -> Bool {
  require before.size == after.size, 0 <= kept < after.size, 0 <= released < after.size

  before[kept].status == :swimming
    and after[kept].status == :kept
    and before[released].status == :swimming
    and after[released].status == :released
    and after[kept].fish.kind == after[released].fish.kind
}

// Keeps what the order needs from a haul, longest first, and releases the rest. A fish that has
// been landed before stays as it was.
pub fn Ledger.land(edit self, ids: [Int]) {
  require every id in ids { 0 <= id < @entries.size }
  claim @order == old @order and @entries.size == old @entries.size
  claim every id in 0..@entries.size { @entries[id].fish == (old @entries)[id].fish }
  claim every id in 0..@entries.size {
    if ids.has(id) and (old @entries)[id].status == :swimming {
      @entries[id].status != :swimming
    } else {
      @entries[id].status == (old @entries)[id].status
    }
  }

  // No fish is thrown back while a shorter one of its kind, from the same haul, is kept.
  claim every kept in ids {
    every released in ids {
      if is_chosen_over(old @entries, @entries, kept, released) {
        @entries[kept].fish.length >= @entries[released].fish.length
      }
    }
  }

  longest_first = ids.sorted_by(id => -@entries[id].fish.length)
  for done, next in longest_first {
    invariant every id in 0..@entries.size {
      if longest_first[..done].has(id) and (old @entries)[id].status == :swimming {
        @entries[id].status != :swimming
      } else {
        @entries[id].status == (old @entries)[id].status
      }
    }

    @land_one(next)
  }
}

fn Ledger.land_one(edit self, id: Int) {
  if @entries[id].status != :swimming { return }
  fish = @entries[id].fish
  is_needed = @order.accepts(fish) and @kept_of(fish.kind) < @order.count_of(fish.kind)
  @entries[id].status = if is_needed { :kept } else { :released }
}
