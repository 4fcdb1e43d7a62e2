import test_tabs { BrowserTab, css, wait }
import ./playing { color_of, is_within, open_game, screen_of, throw }

with test_tabs

test "the page opens on a warm sky over green water" {
  tab = open_game()
  wait(500ms)
  (sky, water) = (color_of(tab, 900.0, 150.0), color_of(tab, 1100.0, 540.0))
  expect sky.r > sky.b and water.g > water.r + 40
}

test "the page and its list of fish fit a phone" {
  tab = open_game(width: 390)
  tab.click("Sunday")
  expect not tab.overflows_horizontally(css("html"))
  tab.click("See the list")
  (list, status) = (tab.bounding_box(css("dialog")), tab.bounding_box("Status"))
  expect status.x + status.width <= list.x + list.width
  expect not tab.overflows_horizontally(css("tbody tr:nth-child(3) > :nth-child(4)"))
}

test "a phone shows the cove and Saturday's order together, whichever way it's held" {
  (width, height) = each((844, 390), (390, 800))
  tab = open_game()
  tab.click("Saturday")
  tab.resize(width, height)
  parts = tab.bounding_boxes(css(".cove, .throws, .segmented button, .supper li"))
  expect parts.count(box => is_within(box, screen_of(width, height))) == 8
}

test "clicking about at random breaks nothing" {
  set_time_limit(120s)
  open_game().run_random_steps(40)
}

// Counts the points that aren't water, on a row through where Monday's mullet start. The water
// there has a red of about 40, and even a mullet's dark back has about 100.
fn mullet_in_view(tab: BrowserTab) -> Int {
  List.filled_by(12, i => color_of(tab, 690.0 + F64(i) * 8.0, 345.0)).count(color => color.r > 80)
}

test "fish are drawn where they swim, and a kept one moves to the basket" {
  set_time_limit(120s)
  tab = open_game()
  wait(250ms)
  expect mullet_in_view(tab) >= 3 and color_of(tab, 790.0, 695.0).b < 100
  throw(tab, -22, 50, 64)
  expect mullet_in_view(tab) == 0 and color_of(tab, 790.0, 695.0).b > 200
}
