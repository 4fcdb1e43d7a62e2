import ./aim { Aim }
import ./evening { Evening }
import ./helpers { play, tick }
import ./net { Mesh }

// A search found these. Each is thrown nine seconds into the evening.
table perfect_throw(day: Day) -> (Aim, Mesh) {
  :monday    => (Aim { direction: 9, strength: 26, spin: 74 }, :medium)
  :tuesday   => (Aim { direction: -9, strength: 26, spin: 74 }, :fine)
  :wednesday => (Aim { direction: -20, strength: 43, spin: 66 }, :medium)
  :thursday  => (Aim { direction: 5, strength: 43, spin: 66 }, :medium)
  :friday    => (Aim { direction: -7, strength: 50, spin: 64 }, :wide)
  :saturday  => (Aim { direction: -3, strength: 39, spin: 68 }, :fine)
  :sunday    => (Aim { direction: 12, strength: 75, spin: 56 }, :wide)
}

test "every supper can be caught in one throw of the net" {
  day = each(Day.all)
  var evening = Evening(day.plan())
  while evening.seconds < 9.0 { evening.step(tick) }
  (aim, mesh) = perfect_throw(day)
  _ = play(edit evening, aim, mesh)
  expect evening.ledger.is_order_filled()
}

test "no order names a kind twice" {
  lines = each(Day.all).plan().order.lines
  expect Set.of(lines.map(line => line.kind)).size == lines.size
}

expect Day.monday.next() == :tuesday and Day.sunday.next() is none
