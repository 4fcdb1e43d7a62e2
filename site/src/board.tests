import test_tabs { BrowserTab, css, role, wait }
import ./aim { Aim }
import ./net { Mesh }
import ./page_helpers {
  at_mondays_mullet, at_nothing, at_nothing_to_the_left, catch_wednesday_bream,
  catch_wednesday_flounder, is_within, load_season, lost_evenings, lost_throws, open_game,
  screen_of, screens, start_throw, throw, throw_at_season_tens_mullet,
}
import ./rule_helpers { ids_of, wild_throw }
import ./week { Day }

with test_tabs

test "a haul is laid out longest first, and to scale against the ordered length" {
  set_time_limit(120s)
  tab = open_game()
  throw(tab, at_mondays_mullet)
  expect tab.is_visible("Supper, in one throw of the net!")
  expect tab.is_visible("You caught 14, kept 3 and released 11.")
  expect tab.is_visible("3 of 3 in the basket")
  expect tab.texts(css(".rank li")).join(", ")
    == "42 kept, 41 kept, 39 kept, 38 spare, 36 spare, "
      + "35 spare, 33 spare, 32 spare, 30 spare, 29 spare, 27 short, 26 short, 24 short, 22 short"

  mark = tab.bounding_box(css(".mark", text: "28 cm"))
  fish = tab.bounding_boxes(css(".fish"))
  expect fish[0].height == mark.height * 1.5
  expect fish.count(box => box.y < mark.y) == 10
}

fn rank(tab: BrowserTab, kind: Str) -> List<Text> {
  tab.texts(css(".rank[aria-label={kind}] :is(header p, .mark, .none, li)"))
}

test "every fish of a haul is laid out, ordered or not, and none from the haul before" {
  set_time_limit(120s)
  tab = open_game()
  catch_wednesday_bream(tab)
  expect tab.is_visible(
    "You caught 7, kept 3 and released 4. On the way down, 6 dived out under the weights."
  )
  expect tab.texts(css(".rank h3")) == ["Bream", "Flounder", "Mullet"]
  expect rank(tab, "Bream")
    == ["3 of 3 in the basket", "22 cm", "32 kept", "30 kept", "26 kept", "23 spare", "17 short"]
  expect rank(tab, "Flounder") == ["0 of 2 in the basket", "28 cm", "None this time"]
  expect rank(tab, "Mullet") == ["not on the order", "27 spare", "25 spare"]
  expect tab.texts(css(".rank .kept b")) == ["32", "30", "26"]
  expect tab.count(css(".award")) == 0 and tab.texts(css("footer button")) == ["Back to the pier"]
  tab.click("Back to the pier")
  expect tab.texts(css(".tally p")) == ["Swimming 16", "Kept 3", "Released 4"]
  expect tab.texts(css(".supper li strong")) == ["3 of 3", "0 of 2"]
  expect tab.texts(css(".supper .filled b")) == ["3 bream"]

  catch_wednesday_flounder(tab)
  expect tab.is_visible("Supper is caught, in 2 throws")
  expect rank(tab, "Bream") == ["3 of 3 in the basket", "22 cm", "None this time"]
  expect rank(tab, "Flounder") == ["2 of 2 in the basket", "28 cm", "39 kept", "34 kept"]
  expect tab.texts(css(".rank h3")) == ["Bream", "Flounder"]
  expect tab.texts(css("footer button"))
    == ["Replay Wednesday", "Back to the pier", "On to Thursday"]
}

test "the six mullet of 30 cm or less slip through a wide mesh" {
  set_time_limit(120s)
  tab = open_game()
  tab.click("Wide")
  throw(tab, at_mondays_mullet)
  expect tab.is_visible(
    "You caught 8, kept 3 and released 5. On the way down, 6 slipped through the mesh."
  )
}

test "five empty throws end the evening, and it can be started again" {
  set_time_limit(120s)
  tab = open_game()
  for number in 1..=4 {
    throw(tab, at_nothing)
    expect tab.is_visible("The haul from throw {number}")
    expect tab.is_visible("The net came up empty.") and tab.is_visible("None this time")
    expect tab.is_visible("0 of 3 in the basket")
    tab.press("escape")
  }

  // The evening isn't over while the last net is still out.
  start_throw(tab, at_nothing)
  expect tab.is_disabled("Throw") and not tab.is_visible("Start again")
  wait(6s)
  expect tab.is_visible("The light has gone, and supper is short")
  tab.click("Back to the pier")
  expect tab.is_visible("It's too dark to throw again.")
  expect not tab.is_visible(role(:button, "Throw"))
  tab.click("Start again")
  expect tab.is_enabled("Throw") and tab.is_visible("0 of 7 suppers caught")
}

table Sample      | day: Day  | delay: Duration | mesh: Mesh | aim: Aim {
  three_kinds     | :saturday | 9s              | :fine      | Aim { direction: -3, strength: 39, spin: 68 }
  longest_fish    | :friday   | 0s              | :wide      | Aim { direction: 25, strength: 90, spin: 52 }
  most_of_a_kind  | :tuesday  | 0s              | :fine      | Aim { direction: 20, strength: 60, spin: 60 }
  nothing_ordered | :sunday   | 0s              | :fine      | Aim { direction: -10, strength: 40, spin: 67 }
}

fn land(tab: BrowserTab, sample: Sample) {
  tab.click(sample.day.label)
  tab.click(sample.mesh.label)
  wait(sample.delay)
  throw(tab, sample.aim)
}

test "an upright phone hides none of Saturday's haul off to the side" {
  set_time_limit(120s)
  tab = open_game(width: 390)
  land(tab, :three_kinds)
  expect tab.is_visible(
    "You caught 21, kept 9 and released 12. "
      + "On the way down, 17 dived out under the weights and 2 slipped through the mesh."
  )
  board = tab.bounding_box(css(".board"))
  for (kind, count) in [("Sardine", 13), ("Bream", 5), ("Mullet", 3)] {
    fish = tab.bounding_boxes(css(".rank[aria-label={kind}] li"))
    expect fish.count(box => box.x >= board.x and box.x + box.width <= board.x + board.width)
      == count
  }
}

test "on a phone held sideways, Monday's board opens with its words, fish and buttons whole" {
  set_time_limit(120s)
  tab = open_game(width: 844, height: 390)
  throw(tab, at_mondays_mullet)
  dialog = tab.bounding_box(css("dialog"))
  expect is_within(dialog, screen_of(844, 390))
  parts = tab.bounding_boxes(css("dialog :is(h2, .award, footer button)"))
  expect parts.count(box => is_within(box, dialog)) == 5
  board = tab.bounding_box(css(".board"))
  expect tab.bounding_boxes(css(".rank li")).count(box => is_within(box, board)) == 14
}

fn expect_whole_on_opening(tab: BrowserTab, width: Int, height: Int) {
  dialog = tab.bounding_box(css("dialog"))
  expect is_within(dialog, screen_of(width, height))
  for part in tab.bounding_boxes(css("dialog :is(h2, .award, .story, .board, footer button)")) {
    expect is_within(part, dialog)
  }

  (board, fish) = (tab.bounding_box(css(".board")), tab.bounding_boxes(css(".rank li")))
  first_row = fish.min_by(box => box.y + box.height) else panic("each sample has fish")
  for box in fish {
    if box.y < first_row.y + first_row.height { expect is_within(box, board) }
  }
}

// Whichever row a fish is in, it stands on the same floor as a line of the ordered length.
fn expect_to_scale(tab: BrowserTab) {
  for kind in tab.texts(css(".rank:has(.mark):has(li) h3")) {
    within = ".rank[aria-label={kind}]"
    ordered = tab.texts(css("{within} .mark"))[0].strip_suffix(" cm")?.to_float()
      else panic("it's a length")
    lines = tab.bounding_boxes(css("{within} li .line"))
    lengths = tab.texts(css("{within} li b")).filter_map(text => text.to_float())
    for i, fish in tab.bounding_boxes(css("{within} .fish")) {
      line = lines[i]
      expect line.x <= fish.x and fish.x + fish.width <= line.x + line.width
      expect (line.y + line.height).is_near(fish.y + fish.height, 0.1)
      expect line.height.is_near(fish.height * ordered / lengths[i], 0.1)
    }
  }
}

// Scrolls down the board for as long as it says that there's more, and then back up.
fn expect_every_fish_seen(tab: BrowserTab) {
  var seen = Set<Int>()
  for _ in 0..50 {
    board = tab.bounding_box(css(".board"))
    for i, box in tab.bounding_boxes(css(".rank li")) {
      if is_within(box, board) { seen.add(i) }
    }

    is_cut_off =
      tab.bounding_boxes(css(".rank")).any(box => box.y + box.height > board.y + board.height + 1.0)
    expect tab.is_visible("More below") == is_cut_off
    if not is_cut_off { break }
    tab.scroll_by(css(".board"), 0.0, 50.0)
    wait(250ms)
  }

  expect seen.size == tab.count(css(".rank li")) and not tab.is_visible("More below")
  tab.scroll_by(css(".board"), 0.0, -5000.0)
}

test "on any screen, the board opens whole, and says that there's more until every fish has been seen" {
  set_time_limit(120s)
  tab = open_game(width: 390)
  land(tab, each(Sample.all))
  for (width, height) in screens {
    tab.resize(width, height)
    wait(250ms)
    expect_whole_on_opening(tab, width, height)
    expect_to_scale(tab)
    expect_every_fish_seen(tab)
  }
}

fn points(tab: BrowserTab) -> Text { tab.texts(css(".points :is(dt, dd)")).join(" ") }

test "in a season the board has the parts of the evening's points, in place of stars" {
  set_time_limit(120s)
  tab = open_game()
  load_season(tab, 10, [])
  throw_at_season_tens_mullet(tab)
  wait(6s)
  expect points(tab) == "Fish kept 120 Fish released -30 Order 50 Throw bonus 80 This evening 220"
  expect tab.count(css(".award")) == 0
}

test "a board with throws still to come calls its figures points, and doesn't say that none are left" {
  set_time_limit(120s)
  tab = open_game(at: "/?season=10")
  tab.click("Wide")
  throw(tab, at_nothing_to_the_left)
  expect not tab.has_text(css("dialog"), "Throws left")
  expect points(tab) == "Fish kept 0 Fish released 0 Order 0 Throw bonus 0 This evening 0"
  expect tab.is_visible(css("dialog *", text: "Points"))
}

test "after any throw, on any screen, the word Points is in sight by the figures, and none counts throws" {
  set_time_limit(120s)
  tab = open_game(width: 390)
  (spent, is_filled) = each((0, true), (0, false), (2, false), (4, true), (4, false))
  load_season(tab, 10, lost_throws(spent))
  if is_filled {
    throw_at_season_tens_mullet(tab)
  } else {
    start_throw(tab, at_nothing_to_the_left)
  }

  wait(6s)
  expect not tab.texts(css("dialog"))[0].lower_ascii().contains("throws left")
  for (width, height) in screens {
    tab.resize(width, height)
    wait(250ms)
    word = tab.bounding_box(css("dialog *", text: "Points"))
    figures = tab.bounding_box(css(".points"))
    expect is_within(word, tab.bounding_box(css("dialog")))
      and is_within(word, screen_of(width, height))
    expect word.height > 10.0 and not word.overlaps(figures)
    expect figures.y - 2.0 * word.height < word.y < figures.y + figures.height
    if is_filled { expect_whole_on_opening(tab, width, height) }
  }
}

test "the points are for the whole evening so far, and a short supper can earn less than nothing" {
  set_time_limit(120s)
  tab = open_game()
  haul = ids_of(:bass, [50, 42]) + ids_of(:sardine, [19, 18, 17, 16, 15, 14, 13])
  load_season(tab, 1, [:throw, :land(haul), :throw, :throw])
  for headline in ["The haul from throw 4", "The light has gone, and supper is short"] {
    if tab.count(css("dialog")) > 0 { tab.click("Back to the pier") }
    throw(tab, wild_throw)
    expect tab.is_visible(headline)
    expect points(tab) == "Fish kept 50 Fish released -80 Order 0 Throw bonus 0 This evening -30"
  }

  tab.click(css("dialog button", text: "Next evening"))
  expect tab.texts(css(".day span")) == ["Season 1, evening 2 of 7", "Total -30"]
}

test "on any screen, a season's board opens with its points and its longest bass whole" {
  set_time_limit(120s)
  tab = open_game(width: 390)
  load_season(tab, 3, lost_evenings(6) + lost_throws(4))
  wait(9s)
  throw(tab, Aim { direction: 12, strength: 55, spin: 62 })
  expect tab.texts(css(".rank[aria-label=Bass] li b"))[0] == "58"
  for (width, height) in screens {
    tab.resize(width, height)
    wait(250ms)
    expect_whole_on_opening(tab, width, height)
    dialog = tab.bounding_box(css("dialog"))
    expect tab.bounding_boxes(css(".points :is(dt, dd)")).count(box => is_within(box, dialog)) == 10
    expect not tab.overflows_horizontally(css(".points, .points div"))
    expect_every_fish_seen(tab)
  }
}
