import ./order { Line }

fn two_mullet() -> Order { Order([Line { kind: :mullet, count: 2, min_length: 30 }]) }

fn cove() -> Ledger {
  Ledger(two_mullet(), [(:mullet, 29), (:mullet, 30), (:mullet, 35), (:mullet, 41), (:bass, 50)])
}

fn ids(ledger: Ledger, status: Status) -> List<Int> {
  ledger.listed_as(status).map(fish => fish.id)
}

test "the longest fish that fit the order are kept, and the rest are released" {
  var ledger = cove()
  ledger.land([0, 1, 2, 3, 4])
  expect ids(ledger, :kept) == [2, 3]
  expect ids(ledger, :released) == [0, 1, 4]
  expect ledger.is_order_filled()
}

test "a fish of just the ordered length is kept, and one a centimeter shorter isn't" {
  var ledger = cove()
  ledger.land([0, 1])
  expect ids(ledger, :kept) == [1] and ids(ledger, :released) == [0]
  expect ids(ledger, :swimming) == [2, 3, 4]
  expect not ledger.is_order_filled()
}

test "a fish that's landed twice counts once" {
  var ledger = cove()
  ledger.land([2, 2])
  ledger.land([2])
  expect ledger.kept_of(:mullet) == 1 and ids(ledger, :released) == []
}

test "a haul keeps its two longest mullet that are long enough" (lengths: List<u8>) {
  var ledger = Ledger(two_mullet(), lengths.map(length => (Kind.mullet, Int(length))))
  ledger.land(List.filled_by(lengths.size, id => id))
  var best = lengths.filter(length => length >= 30).map(length => Int(length)).sorted().reversed()
  best.truncate(2)
  expect ledger.listed_as(:kept).map(fish => fish.length).sorted() == best.sorted()
}

test "of three fish of one length, only as many are kept as were ordered" {
  var ledger = Ledger(two_mullet(), [(:mullet, 30), (:mullet, 30), (:mullet, 30)])
  ledger.land([2, 0, 1])
  expect ids(ledger, :kept).size == 2 and ids(ledger, :released).size == 1
}

test "a longer fish from a later haul doesn't push one out of the basket" {
  var ledger = cove()
  ledger.land([1])
  ledger.land([])
  ledger.land([2, 3])
  expect ids(ledger, :kept) == [1, 3] and ids(ledger, :released) == [2]
}
