import test_tabs { BrowserTab, wait }
import ../page_helpers { color_of, open_game }
import ../space { Point }

with test_tabs

// Counts the gold ones of four points around a throw of 8 m, at 30° to the right. The water there
// has a red of under 100.
fn gold_on_ring(tab: BrowserTab, radius: F64, altitude: F64) -> Int {
  [(1.0, 0.0), (-1.0, 0.0), (0.0, 1.0), (0.0, -1.0)].count(((x, y)) => {
    point = project(Point { x: 4.0, y: 6.928 } + Point { x, y } * radius, altitude: altitude)
    color_of(tab, point.x, point.y).r > 120
  })
}

// The ring lands with a radius of 2.4 m, and loses 13% of that for each meter that it sinks.
test "the dotted ring is where the weights meet that day's bottom, and the solid one is where they land" {
  (day, depth, radius) = each(("Monday", 1.6, 1.901), ("Friday", 2.6, 1.589))
  tab = open_game()
  tab.click(day)
  tab.type("Direction", "30")
  tab.type("Spin", "64")
  wait(500ms)
  expect gold_on_ring(tab, radius, -depth) == 4
  expect gold_on_ring(tab, radius - 0.15, -depth) == 0
  expect gold_on_ring(tab, 2.4, 0.0) == 4
}
