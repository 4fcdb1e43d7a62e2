import json
import random
import test_tabs { BrowserTab, css, role, wait }
import ./almanac { SeasonNumber }
import ./logbook { Logbook }
import ./page_helpers {
  load_season, lost_evenings, lost_throws, open_game, standing, start_season,
  throw_at_season_tens_mullet,
}
import ./rule_helpers { ids_of }
import ./season { Move }

with test_tabs

test "a season's supper earns points and no stars, and leads to an evening that can't be undone" {
  set_time_limit(120s)
  tab = open_game()
  start_season(tab, "10")
  expect standing(tab)
    == "Season 10, evening 1 of 7; Total 0; 5 throws left; Swimming 43; Kept 0; Released 0"
  expect tab.texts(css(".supper :is(h2, b, small)"))
    == ["Grilled mullet with lemon", "3 mullet", "32 cm or longer"]
  throw_at_season_tens_mullet(tab)
  wait(6s)
  expect tab.texts(css("dialog footer button")) == ["Back to the pier", "Next evening"]
  expect tab.count(css(".award")) == 0 and tab.stored(:local, "progress") is none
  tab.click("Back to the pier")
  expect tab.texts(css("#next-move")) == ["Next evening"] and tab.is_focused("Next evening")
  expect tab.is_visible("220 points this evening")
  tab.press("enter")
  expect standing(tab)
    == "Season 10, evening 2 of 7; Total 220; 5 throws left; Swimming 43; Kept 0; Released 0"
  expect tab.is_focused("Throw")
}

test "the list keeps each fish's number, and has the young ones last" {
  tab = open_game()
  haul = ids_of(:mullet, [42, 38, 34, 32, 26]) + ids_of(:sardine, [15])
  load_season(tab, 30, [:throw, :land(haul), :move_on])
  expect tab.texts(css(".supper :is(b, small)")) == ["3 mullet", "26 cm or longer"]
  tab.click("See the list")
  tab.scroll_by(css(".fish-table"), 0.0, 5000.0)
  wait(500ms)
  rows = tab.texts(css("tbody tr")).filter(row => row.ends_with("Swimming"))
  expect rows[rows.size - 3..] == [44, 45, 46].map(number => "{number} Mullet 22 Swimming")
  expect rows.has("{ids_of(:bass, [58])[0] + 1} Bass 58 Swimming")
  expect rows.has("{ids_of(:bass, [38])[0] + 1} Bass 40 Swimming")
}

test "anything but a whole number from 1 to 9999 is refused, and leaves the season as it was" {
  tab = open_game()
  load_season(tab, 3, [:throw])
  before = (standing(tab), tab.stored(:local, "season"))
  expect tab.count(role(:alert)) == 0
  for typed in ["0", "10000", "2.5", "abc", ""] {
    start_season(tab, typed)
    expect tab.is_visible("Choose a whole number from 1 to 9999.") and tab.count(css("dialog")) == 0
    expect (standing(tab), tab.stored(:local, "season")) == before
  }
}

test "typing in the number's field neither throws nor changes the mesh" {
  tab = open_game()
  for key in ["t", "1"] { tab.press_in("Season number", key) }
  expect tab.is_visible("5 throws left") and tab.is_visible("holds over 20 cm")
}

test "replacing an unfinished season asks first, even from the week" {
  tab = open_game()
  load_season(tab, 3, [:throw])
  start_season(tab, "9999")
  expect tab.is_visible("Give up season 3?")
  tab.click("Keep it")
  expect standing(tab).starts_with("Season 3, evening 1 of 7; Total 0; 4 throws left")
  tab.click("Friday")
  start_season(tab, "9999")
  tab.click("Give it up")
  expect standing(tab).starts_with("Season 9999, evening 1 of 7; Total 0; 5 throws left")
  expect tab.is_focused("Throw") and tab.value("Season number") == "1"
}

test "a question about a typed number names the season that another tab has started since" {
  set_time_limit(120s)
  first = open_game(at: "/?season=3")
  start_season(first, "5")
  second = open_game(at: "/?season=7")
  second.click("Give it up")
  second.click("Throw")
  expect first.texts(css("dialog h2")) == ["Give up season 7?"]
  (answer, number, left) = each(("Keep it", 7, 4), ("Give it up", 5, 5))
  first.click(answer)
  for tab in [first, second] {
    expect standing(tab).starts_with("Season {number}, evening 1 of 7; Total 0; {left} throws left")
    expect tab.count(css("dialog")) == 0
  }
}

// What another tab saves. A tab that's frozen, or behind the Back button, doesn't hear of it.
type Stage = opening | later | finished
data Elsewhere { number: SeasonNumber, stage: Stage, is_heard: Bool }

fn save_elsewhere(tab: BrowserTab, id: Str, other: Elsewhere) {
  moves = match other.stage {
    :opening => [Move.throw]
    :later => lost_evenings(2)
    :finished => lost_evenings(6) + lost_throws(5)
  }

  book = Logbook { id, number: other.number, moves }
  tab.store(:local, "season", json.encode(book), is_heard: other.is_heard)
}

fn saved_number(tab: BrowserTab) -> Int {
  json.decode<Logbook>(tab.stored(:local, "season") else "").number
}

fn expect_only_the_named_season_goes(tab: BrowserTab, is_typed: Bool, meanwhile: [Elsewhere]) {
  load_season(tab, 3, [])
  if is_typed { start_season(tab, "5") } else { tab.visit("/?season=5") }
  for i, other in meanwhile {
    save_elsewhere(tab, "{i}", other)
    if other.is_heard {
      expect tab.texts(css("dialog h2")) == ["Give up season {other.number}?"]
    }
  }

  // A question that was out of date replaces nothing, and is asked again.
  (number, before) = (saved_number(tab), tab.stored(:local, "season"))
  if meanwhile.last()?.is_heard == false {
    tab.click("Give it up")
    expect tab.stored(:local, "season") == before
    wait(1s)
  }

  expect tab.texts(css("dialog h2")) == ["Give up season {number}?"]
  tab.click("Give it up")
  expect saved_number(tab) == 5 and tab.count(css("dialog")) == 0
}

test "only the season that the question names is given up, whatever other tabs save" {
  set_time_limit(120s)
  (tab, is_typed) = (open_game(), each(true, false))
  var saves = List<Elsewhere>(), rng = random.new(1)
  for stage in Stage.all {
    for is_heard in [true, false] {
      saves += [1, 3, 7].map(number => Elsewhere { number, stage, is_heard })
    }
  }

  // Each of them comes last once, after up to two others.
  for last in saves {
    expect_only_the_named_season_goes(tab, is_typed, rng.sample(saves, rng.below(3)) + [last])
  }
}

test "a tab that hasn't heard of an unfinished season still asks before it replaces it" {
  tab = open_game()
  if each(true, false) { load_season(tab, 3, lost_evenings(7)) }
  save_elsewhere(tab, "other", Elsewhere { number: 7, stage: :opening, is_heard: false })
  start_season(tab, "5")
  expect saved_number(tab) == 7 and tab.texts(css("dialog h2")) == ["Give up season 7?"]
}

test "a question that waits goes on to name a finished season, whose best is then kept" {
  tab = open_game(at: "/?season=3")
  start_season(tab, "5")
  expect tab.is_visible("Give up season 3?")
  expect tab.is_visible("It's on evening 1, and only a finished season sets a best.")
  save_elsewhere(tab, "other", Elsewhere { number: 7, stage: :finished, is_heard: true })
  expect tab.is_visible("Give up season 7?")
  expect tab.is_visible("It's finished, and its best will be kept.")
  tab.click("Give it up")
  expect tab.is_visible("Season 5, evening 1 of 7")
  expect tab.stored(:local, "bests") == `{"totals":[[7,0]]}`
}

test "a double click on Start season starts one season, and doesn't go on to the one that's offered" {
  tab = open_game(height: 1200)
  tab.type("Season number", "5")
  tab.double_click("Start season")
  expect tab.is_visible("Season 5, evening 1 of 7") and tab.count(css("dialog")) == 0
}
