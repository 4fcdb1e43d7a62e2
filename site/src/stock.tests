import ./order { Line, Order }
import ./rule_helpers { ids_of }

test "the cove opens with 43 fish, numbered from 1 and evenly spaced in length" {
  stock = Stock()
  expect stock.fish.map(one => one.number) == List.filled_by(43, i => i + 1)
  expect stock.longest_first(:sardine) == [19, 18, 17, 16, 15, 14, 13, 12, 11, 10, 9]
  expect stock.longest_first(:bream) == [33, 31, 29, 27, 25, 23, 21, 19, 17]
  expect stock.longest_first(:mullet) == [42, 40, 38, 36, 34, 32, 30, 28, 26, 24, 22]
  expect stock.longest_first(:flounder) == [39, 36, 33, 30, 27, 24]
  expect stock.longest_first(:bass) == [58, 54, 50, 46, 42, 38]
}

test "overnight the kept give way to young ones, and only those that weren't landed grow" {
  stock = Stock()
  order = Order([Line { kind: :mullet, count: 3, min_length: 32 }])
  var ledger = Ledger(order, stock.fish.map(one => (one.kind, one.length)))
  sardine = ids_of(:sardine, [15])[0]
  ledger.land(ids_of(:mullet, [42, 38, 34, 32, 26]) + [sardine])

  next = stock.overnight(ledger)
  expect next.longest_first(:mullet) == [42, 38, 32, 32, 30, 26, 26, 24, 22, 22, 22]
  expect next.fish.filter(one => one.number > 43)
    == [44, 45, 46].map(number => Numbered { number, kind: :mullet, length: 22 })
  expect next.fish[sardine] == stock.fish[sardine]
  expect next.longest_first(:bass) == [58, 56, 52, 48, 44, 40]
}
