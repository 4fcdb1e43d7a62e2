import test_tabs { BrowserTab, css, wait }
import ./page_helpers {
  at_mondays_mullet, color_of, is_within, load_season, lost_evenings, lost_throws, open_game,
  phones, screen_of, throw,
}
import ./season { Move }
import ./week { Day }

with test_tabs

test "the page opens on a warm sky over green water" {
  tab = open_game()
  wait(500ms)
  (sky, water) = (color_of(tab, 900.0, 150.0), color_of(tab, 1100.0, 540.0))
  expect sky.r > sky.b and water.g > water.r + 40
}

test "the page and its list of fish fit a phone" {
  tab = open_game(width: 390)
  tab.click("Sunday")
  expect not tab.overflows_horizontally(css("html"))
  tab.click("See the list")
  (list, status) = (tab.bounding_box(css("dialog")), tab.bounding_box("Status"))
  expect status.x + status.width <= list.x + list.width
  expect not tab.overflows_horizontally(css("tbody tr:nth-child(3) > :nth-child(4)"))
}

test "a phone shows the cove and Saturday's order together, whichever way it's held" {
  (width, height) = each((844, 390), (390, 800))
  tab = open_game()
  tab.click("Saturday")
  tab.resize(width, height)
  parts = tab.bounding_boxes(css(".cove, .throws, .segmented button, .supper li"))
  expect parts.count(box => is_within(box, screen_of(width, height))) == 8
}

// The days are below the first screen, so choosing one scrolls away from it.
test "on every day, a phone shows all that a throw needs at once, with nothing on top of it" {
  set_time_limit(120s)
  (width, height) = each(phones)
  tab = open_game(width: width, height: height)
  for day in Day.all.reversed() {
    tab.click(day.label)
    parts = tab.bounding_boxes(css(".cove, .segmented button, .controls .primary, .supper li"))
    expect parts.size == 5 + day.plan().order.lines.size
    for i, part in parts {
      expect is_within(part, screen_of(width, height))
      expect not parts[..i].any(other => other.overlaps(part))
    }

    cove = tab.bounding_box(css(".cove"))
    expect cove.width * cove.height > F64(width * height) / 4.0
    expect is_within(tab.bounding_box(css(".throws", text: "5 throws left")), cove)
    words = tab.bounding_boxes(css(".supper li :is(b, small, strong)"))
    expect words.count(box => is_within(box, tab.bounding_box(css("aside"))))
      == 3 * day.plan().order.lines.size
    expect not tab.overflows_horizontally(css("html, aside, .setting p, .supper li"))
  }
}

// Season 9999 has the longest name, and landing every fish on each evening makes a long total.
test "on every evening of a season, a phone also shows the evening's number and the total" {
  set_time_limit(120s)
  (width, height) = each(phones)
  tab = open_game(width: width, height: height)
  for (number, evening) in [(1, 7), (2, 7), (3, 7), (1, 4), (9999, 3), (9999, 7)] {
    greedy: List<Move> = [:throw, :land(List.filled_by(43, id => id)), :move_on]
    tab.click("Monday")
    load_season(tab, number, List.filled(evening - 1, 0).flat_map(_ => greedy))
    expect tab.is_visible("Season {number}, evening {evening} of 7")
    parts =
      tab.bounding_boxes(css(".cove, .segmented button, .controls .primary, .supper li, .day span"))
    expect parts.size == 7 + if evening == 7 { 3 } else { 2 }
    for i, part in parts {
      expect is_within(part, screen_of(width, height))
      expect not parts[..i].any(other => other.overlaps(part))
    }

    expect is_within(tab.bounding_box(css(".throws", text: "5 throws left")), parts[0])
    aside = tab.bounding_box(css("aside"))
    expect tab.bounding_boxes(css(".supper li, .day span")).all(box => is_within(box, aside))
    expect not tab.overflows_horizontally(css("html, aside, .day, .supper li"))
  }

  load_season(tab, 1, lost_throws(5))
  expect tab.is_visible("Next evening") and not tab.overflows_horizontally(css("#next-move"))
}

test "the help promises supper in one throw only for the week, and explains the season" {
  tab = open_game(width: 390)
  tab.click("How to play")
  for words in [
    "In the week every order can be filled in one, but a season makes no such promise.",
    "7 evenings in one cove of 43 fish",
    "the others grow 2 cm",
    "a released one costs 10.",
    "A filled order earns 50, and 20 for each throw left.",
    "no evening can be replayed",
    "A season can be shared by its address.",
  ] {
    expect tab.has_text(css("dialog"), words)
  }
}

test "clicking about at random in a season breaks nothing" {
  set_time_limit(120s)
  tab = open_game()
  load_season(tab, 1, lost_evenings(5) + lost_throws(5))
  tab.run_random_steps(40)
}

test "a large screen has the cove above the controls, and the order beside them" {
  tab = open_game()
  places = tab.bounding_boxes(css(".stage, .controls, aside"))
    .map(box => (box.x.round(), box.width.round(), (box.y + box.height).round()))
  expect places == [(0.0, 952.0, 716.0), (0.0, 952.0, 800.0), (952.0, 328.0, 800.0)]
}

test "clicking about at random breaks nothing" {
  set_time_limit(120s)
  open_game().run_random_steps(40)
}

// Counts the points that aren't water, on a row through where Monday's mullet start. The water
// there has a red of about 40, and even a mullet's dark back has about 100.
fn mullet_in_view(tab: BrowserTab) -> Int {
  List.filled_by(12, i => color_of(tab, 690.0 + F64(i) * 8.0, 345.0)).count(color => color.r > 80)
}

test "fish are drawn where they swim, and a kept one moves to the basket" {
  set_time_limit(120s)
  tab = open_game()
  wait(250ms)
  expect mullet_in_view(tab) >= 3 and color_of(tab, 790.0, 695.0).b < 100
  throw(tab, at_mondays_mullet)
  expect mullet_in_view(tab) == 0 and color_of(tab, 790.0, 695.0).b > 200
}
