import ../rule_helpers { cove, good_throw, resting, tick }
import ../order { Line }

test "the basket gets the kept fish and no others, once the net is ashore" {
  var evening = cove([Line { kind: :mullet, count: 2, min_length: 30 }], [resting(:mullet, 3)])
  evening.throw(good_throw, :medium)
  while evening.phase is not :laid_out(_) {
    expect in_the_basket(evening).is_empty()
    evening.step(tick)
  }

  expect in_the_basket(evening).map(fish => fish.length).sorted() == [32, 42]
}
