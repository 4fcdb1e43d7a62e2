import ./ledger { Ledger }
import ./rule_helpers { ids_of }

fn line(count: Size, kind: Kind, min_length: Int) -> Line { Line { kind, count, min_length } }

// The cove on the next evening, after only these fish of an ordered kind were landed.
fn after_landing(stock: Stock, kind: Kind, lengths: [Int]) -> Stock {
  order = Order([line_for(stock, kind) else panic("it can be ordered")])
  var ledger = Ledger(order, stock.fish.map(one => (one.kind, one.length)))
  ledger.land(ids_of(kind, lengths, stock: stock))
  stock.overnight(ledger)
}

test "a line's length is that of the fish at twice its count" {
  expect Kind.all.filter_map(kind => line_for(Stock(), kind)) == [
    line(4, :sardine, 12), line(3, :bream, 23), line(3, :mullet, 32), line(2, :flounder, 30),
    line(2, :bass, 46),
  ]
  expect line_for(after_landing(Stock(), :mullet, [42, 38, 34, 32, 26]), :mullet)
    == line(3, :mullet, 26)
}

test "sardines are never ordered under 12 cm, and are passed over once too few are that long" {
  second = after_landing(Stock(), :sardine, [19, 18, 17, 16])
  expect line_for(second, :sardine) == line(4, :sardine, 12)
  third = after_landing(second, :sardine, [17, 16, 15, 14])
  expect third.longest_first(:sardine) == [15, 14, 13, 11, 11, 11, 11, 9, 9, 9, 9]
  for seed in 0..50 {
    var rng = random.new(seed)
    order = draw_order(third, 3, edit rng)
    expect order.lines.size == 3 and order.count_of(:sardine) == 0
  }
}

test "sardines are still ordered while just four are long enough" {
  second = after_landing(Stock(), :sardine, [19, 18, 17, 16])
  third = after_landing(second, :sardine, [17, 16, 15])
  expect third.longest_first(:sardine)[..5] == [16, 15, 14, 13, 11]
  expect line_for(third, :sardine) == line(4, :sardine, 12)
}

fn dish(kinds: [Kind]) -> Text { dish_for(Order(kinds.map(kind => line(1, kind, 12)))) }

test "the dish suits the kinds that are ordered" {
  expect dish([:bass]) == "Roast bass with fennel"
  expect dish([:mullet, :sardine]) == "Grilled mullet and sardines"
  expect dish([:bass, :sardine, :bream]) == "Harbor stew"
  expect dish([:bass, :flounder, :bream]) == "Three-fish pie"
}
