import test_tabs { BrowserTab, css }
import ./page_helpers { catch_wednesday_bream, catch_wednesday_flounder, open_game }

with test_tabs

const flanks = [
  (Kind.sardine, 174, 230, 245),
  (Kind.bream, 247, 164, 139),
  (Kind.mullet, 230, 233, 223),
  (Kind.flounder, 208, 165, 88),
  (Kind.bass, 180, 198, 115),
]

// The kind whose flank is nearest in tint to the middle of the picture in this element. Brightness
// is left out, since a gray stripe runs there.
fn pictured(tab: BrowserTab, selector: Str) -> Kind? {
  canvas = css("{selector} canvas")
  box = tab.bounding_box(canvas)
  color = tab.color_at(canvas, box.width / 2.0, box.height / 2.0)
  nearest = try flanks.min_by(
    ((_, r, g, b)) => (color.r - color.g - (r - g)).abs() + (color.b - color.g - (b - g)).abs()
  )
  nearest.0
}

test "each line of the order pictures its own kind, as the days change" {
  set_time_limit(120s)
  tab = open_game()
  for (day, kinds) in [
    ("Saturday", [Kind.sardine, Kind.bream, Kind.mullet]),
    ("Sunday", [Kind.mullet, Kind.flounder, Kind.bass]),
  ] {
    tab.click(day)
    for i, kind in kinds {
      expect pictured(tab, ".supper li:nth-child({i + 1})") == kind
    }
  }
}

test "the board pictures each fish as its own kind" {
  set_time_limit(120s)
  tab = open_game()
  catch_wednesday_bream(tab)
  expect pictured(tab, ".rank[aria-label=Bream] li:first-child") == :bream
  expect pictured(tab, ".rank[aria-label=Mullet] li:last-child") == :mullet
  tab.click("Back to the pier")
  catch_wednesday_flounder(tab)
  expect pictured(tab, ".rank[aria-label=Flounder] li:first-child") == :flounder
}
