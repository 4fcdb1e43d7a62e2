// The fish that live in a season's cove, and what a night does to them.
import ./fish { Kind }
import ./ledger { Ledger, Status }
import ./plan { even_lengths }

pub const cove_size = 43
pub const nightly_growth = 2

pub table school_size(kind: Kind) -> Size {
  :sardine  => 11
  :bream    => 9
  :mullet   => 11
  :flounder => 6
  :bass     => 6
}

// A fish's id is only its place in one evening's list. Its number is its own all season.
pub data Numbered { number: Int, kind: Kind, length: Int }

// `eaten` has the numbers of the fish that were kept on earlier evenings.
pub type Stock { pub readonly fish: List<Numbered>, pub readonly eaten: List<Int> = [] }
  claim @fish.size == cove_size
  claim every kind: Kind { @fish.count(one => one.kind == kind) == school_size(kind) }
  // No number is listed twice, and a kept fish never comes back.
  claim every later in 0..@fish.size {
    every earlier in 0..later { @fish[earlier].number != @fish[later].number }
  }
  claim every one in @fish { not @eaten.has(one.number) }
  // The numbers that have been used end at the last young fish's.
  claim every one in @fish { 1 <= one.number <= cove_size + @eaten.size }
  claim every number in @eaten { number <= cove_size + @eaten.size }
  claim every one in @fish { one.kind.shortest <= one.length <= one.kind.longest }

// They're listed school by school.
fn opening_fish() -> List<Numbered> {
  var fish = List<Numbered>()
  for kind in Kind.all {
    for length in even_lengths(kind, school_size(kind)) {
      fish.push(Numbered { number: fish.size + 1, kind, length })
    }
  }

  fish
}

const opening = opening_fish()

pub fn Stock.new() -> Stock {
  claim every id, one in result.fish { one.number == id + 1 }
  claim result.eaten.is_empty()

  Stock { fish: opening }
}

// What tomorrow has in the place of a fish, given the number that the next young one would get.
pub spec fn is_next_day(before: Numbered, status: Status, unused: Int, after: Numbered) -> Bool {
  after.kind == before.kind and match status {
    :kept => after.number == unused and after.length == before.kind.shortest
    :released => after == before
    :swimming =>
      after.number == before.number and after.length == min(before.length + 2, before.kind.longest)
  }
}

// A young fish takes the kept one's place in the list, so the schools keep their sizes.
pub fn Stock.overnight(self, ledger: Ledger) -> Stock {
  proved require ledger.entries.size == @fish.size
  claim every id, entry in ledger.entries {
    unused = 44 + @eaten.size + ledger.entries[..id].count(other => other.status == :kept)
    is_next_day(@fish[id], entry.status, unused, result.fish[id])
  }

  claim result.eaten.size == @eaten.size + ledger.entries.count(entry => entry.status == :kept)
  claim every id, entry in ledger.entries {
    if entry.status == :kept { result.eaten.has(@fish[id].number) }
  }

  claim every number in @eaten { result.eaten.has(number) }

  var next = copy self
  for id, entry in ledger.entries { next.pass_night(id, entry.status) }
  next
}

fn Stock.pass_night(edit self, id: Int, status: Status) {
  one = copy @fish[id]
  match status {
    :kept => {
      @eaten.push(one.number)
      @fish[id] = Numbered { ..one, number: cove_size + @eaten.size, length: one.kind.shortest }
    }
    :released => {}
    :swimming => @fish[id].length = min(one.length + nightly_growth, one.kind.longest)
  }
}

pub fn Stock.longest_first(self, kind: Kind) -> List<Int> {
  @fish.filter(one => one.kind == kind).map(one => one.length).sorted_by(length => -length)
}
