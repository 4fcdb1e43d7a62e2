import test_tabs { BrowserTab, css, wait }
import ./aim { Aim }
import ./page_helpers {
  damage_notice, is_within, load_season, lost_evenings, lost_throws, open_game, screen_of, standing,
  start_season, start_throw, throw_at_season_tens_mullet,
}
import ./rule_helpers { ids_of }
import ./season { Move }

with test_tabs

const refusal = "That address names no season."

test "the address follows the screen, and adds no step for the Back button" {
  tab = open_game(at: "/elsewhere")
  tab.visit("/")
  tab.type("Spin", "12")
  start_season(tab, "3")
  expect tab.address() == "/?season=3"
  tab.click("Friday")
  expect tab.address() == "/"
  tab.click("Back to season 3, evening 1")
  expect tab.address() == "/?season=3"

  // Loading the page again would have put the slider back.
  expect tab.value("Spin") == "12"
  tab.back()
  expect tab.address() == "/elsewhere"
}

test "the address follows a season that a new tab opens on, or that another replaces or damages" {
  first = open_game()
  load_season(first, 3, [:throw])
  second = open_game()
  expect second.address() == "/?season=3"
  start_season(first, "9999")
  expect first.address() == "/?season=3"
  first.click("Give it up")
  expect [first.address(), second.address()] == ["/?season=9999", "/?season=9999"]
  second.store(:local, "season", "damaged")
  expect second.is_visible("Monday's supper") and second.address() == "/"
}

fn opening(number: Int) -> Text {
  "Season {number}, evening 1 of 7; Total 0; 5 throws left; Swimming 43; Kept 0; Released 0"
}

test "an address starts its season, and carries nothing of what's then caught" {
  set_time_limit(120s)
  tab = open_game(at: "/?season=10")
  expect standing(tab) == opening(10) and tab.is_visible("From the side, 1.6 m deep")
  expect tab.texts(css(".supper :is(b, small)")) == ["3 mullet", "32 cm or longer"]
  throw_at_season_tens_mullet(tab)
  wait(6s)
  expect tab.is_visible("220 points this evening")
  tab.click("Next evening")
  expect tab.texts(css(".supper :is(b, small)")) == ["3 bream", "25 cm or longer"]
  expect tab.address() == "/?season=10"
}

test "the number is read as the field reads it, and the rest of the address is dropped" {
  set_time_limit(120s)
  (opened, number) = each(
    ("/?season=9999", 9999),
    ("/?season=007", 7),
    ("/?from=mail&season=10", 10),
    ("/?season=%2012%20&season=abc&evening=5#end", 12),
  )
  tab = open_game(at: "/elsewhere")
  tab.visit(opened)
  expect standing(tab) == opening(number) and tab.address() == "/?season={number}"
  tab.back()
  expect tab.address() == "/elsewhere"
}

test "a season has the same order, depth and catch by its address as when its number is typed" {
  set_time_limit(120s)
  number = each(3, 9999)
  screens = [true, false].map(is_typed => {
    tab = open_game(at: if is_typed { "/" } else { "/?season={number}" }, browser: "{is_typed}")
    if is_typed { start_season(tab, "{number}") }
    start_throw(tab, Aim { direction: -10, strength: 50, spin: 58 })
    wait(6s)
    expect tab.count(css(".rank li")) > 0
    screen = tab.screen()
    tab.close()
    screen
  })

  expect screens[0] == screens[1]
}

test "the week keeps its stars, and an address with no season in it opens the week" {
  tab = open_game()
  tab.store(:local, "progress", `{"fewest_throws":{"monday":1}}`)
  tab.visit("/?from=mail")
  expect tab.is_visible("Tuesday's supper") and tab.address() == "/" and not tab.is_visible(refusal)
  tab.visit("/?season=10")
  expect standing(tab) == opening(10) and tab.is_visible("Monday, caught in 1 throw")
}

test "the address of the season that's under way wins back no throw, in any tab" {
  set_time_limit(120s)
  first = open_game(at: "/?season=10")
  first.click("Throw")
  before = first.stored(:local, "season")
  first.reload()
  second = open_game(at: "/?season=010")
  second.click("Friday")
  second.visit("/?season=10")
  for tab in [first, second] {
    expect standing(tab).starts_with("Season 10, evening 1 of 7; Total 0; 4 throws left")
    expect tab.count(css("dialog")) == 0 and tab.stored(:local, "season") == before
  }
}

test "an address asks before it replaces an unfinished season, and names the screen meanwhile" {
  set_time_limit(120s)
  (behind, shown) = each(("Season 3, evening 2 of 7", "/?season=3"), ("Monday's supper", "/"))
  tab = open_game()
  load_season(tab, 3, lost_evenings(1))
  if shown == "/" { tab.click("Monday") }
  before = tab.stored(:local, "season")
  tab.visit("/?season=10")
  expect tab.is_visible("Give up season 3?") and tab.address() == shown
  expect tab.has_text(css("dialog"), "The address that you opened starts season 10.")
  tab.click("Keep it")
  expect tab.is_visible(behind) and tab.address() == shown
  expect tab.count(css("dialog")) == 0 and tab.stored(:local, "season") == before
  tab.visit("/?season=10")
  tab.click("Give it up")
  expect standing(tab) == opening(10) and tab.address() == "/?season=10"
}

test "a question that waits in one tab can't undo what another has played since" {
  set_time_limit(120s)
  first = open_game()
  load_season(first, 3, [:throw])
  second = open_game(at: "/?season=10")
  start_season(first, "7")
  first.click("Give it up")
  expect second.is_visible("Give up season 7?")
  first.visit("/?season=10")
  first.click("Give it up")
  first.click("Throw")
  expect second.count(css("dialog")) == 0 and second.address() == "/?season=10"
  expect standing(second).starts_with("Season 10, evening 1 of 7; Total 0; 4 throws left")
}

test "a finished season outlasts a reload, and then another's address replaces it and keeps its best" {
  set_time_limit(120s)
  first = open_game()
  load_season(first, 1, lost_evenings(7))
  first.reload()
  expect first.is_visible("See results") and first.address() == "/?season=1"
  second = open_game(at: "/?season=10")
  expect standing(second) == opening(10) and second.value("Season number") == "2"
}

// Season 10's first supper earns 220, and the other six are lost.
fn finish_season_ten(tab: BrowserTab) {
  supper: List<Move> = [:throw, :land(ids_of(:mullet, [42, 40, 38, 36, 34, 32])), :move_on]
  load_season(tab, 10, supper + lost_evenings(5) + lost_throws(5))
  tab.click("See results")
}

fn heading(tab: BrowserTab) -> List<Text> { tab.texts(css(".day span")) }

const best_of_season_ten = `{"totals":[[10,220]]}`

test "a finished season's address opens its last evening in a second tab, and typing starts it again" {
  set_time_limit(120s)
  first = open_game()
  finish_season_ten(first)
  rows = first.texts(css("tbody tr"))
  second = open_game(at: "/?season=10")
  expect heading(second) == ["Season 10, evening 7 of 7", "Total 220"]
  second.click("See results")
  expect rows.size == 7 and [first, second].all(tab => tab.texts(css("tbody tr")) == rows)
  second.click("Close")
  start_season(second, "10")
  expect standing(second) == opening(10) and second.count(css("dialog")) == 0
  expect second.stored(:local, "bests") == best_of_season_ten
}

test "a finished season outlasts the Back button and a reload, until another's address is opened" {
  set_time_limit(120s)
  tab = open_game()
  finish_season_ten(tab)
  tab.visit("/")
  tab.click("Monday")
  tab.back()
  tab.reload()
  expect heading(tab) == ["Season 10, evening 7 of 7", "Total 220"]
  tab.visit("/?season=11")
  expect standing(tab) == opening(11) and tab.count(css("dialog")) == 0
  expect tab.stored(:local, "bests") == best_of_season_ten
}

test "the saved season's address changes nothing of it, at any stage and from any tab" {
  set_time_limit(120s)
  tab = open_game()
  for (evenings, throws) in [(0, 0), (0, 1), (0, 5), (1, 0), (6, 4), (6, 5), (7, 0)] {
    load_season(tab, 10, lost_evenings(evenings) + lost_throws(throws))
    (before, shown) = (tab.stored(:local, "season"), standing(tab))
    tab.click("Monday")
    second = open_game(at: "/?season=10")
    tab.visit("/?season=10")
    tab.reload()
    expect tab.stored(:local, "season") == before
    expect standing(tab) == shown and standing(second) == shown
    second.close()
  }
}

test "a second tab doesn't start a season again while its last net is out" {
  first = open_game()
  load_season(first, 1, lost_evenings(6) + lost_throws(4))
  first.click("Throw")
  expect open_game(at: "/?season=1").is_visible("Season 1, evening 7 of 7")
}

test "an address that takes the place of a damaged season says that it was dropped" {
  tab = open_game()
  tab.store(:local, "season", "damaged")
  tab.visit("/?season=10")
  expect standing(tab) == opening(10)
  expect tab.is_visible(damage_notice)
  start_season(tab, "2")
  tab.click("Give it up")
  expect not tab.is_visible(damage_notice)
}

test "a season that's damaged while an address asks about it is dropped, and that's told until a reload" {
  tab = open_game(at: "/?season=3")
  tab.visit("/?season=5")
  expect tab.is_visible("Give up season 3?")
  tab.store(:local, "season", "damaged")
  expect standing(tab) == opening(5) and tab.count(css("dialog")) == 0
  expect tab.is_visible(damage_notice)
  tab.click("Throw")
  expect tab.is_visible(damage_notice)
  tab.reload()
  expect not tab.is_visible(damage_notice)
}

test "a season that's opened by its address still needs a browser that saves" {
  tab = open_game()
  tab.set_storage_full(true)
  tab.visit("/?season=10")
  tab.click("Throw")
  expect tab.is_visible("This browser won't save, so the season can't go on.")
  expect standing(tab) == opening(10) and tab.address() == "/?season=10"
}

test "a bad number opens Monday and saves nothing, and a phone says so until a throw" {
  set_time_limit(120s)
  (width, height) = each((390, 800), (844, 390))
  for i, ending in ["=0", "=10000", "=2.5", "=abc", "=", "", "=-3", "=%FF%"] {
    tab = open_game(width: width, height: height, at: "/?season{ending}", browser: "{i}")
    expect tab.is_visible("Monday's supper") and tab.address() == "/"
    expect tab.stored_keys(:local).is_empty() and tab.is_visible(refusal)
    captions = tab.bounding_boxes(css(".captions p"))
    expect captions.size == 3 and not captions[..2].any(other => other.overlaps(captions[2]))
    expect is_within(captions[2], screen_of(width, height))
    expect is_within(captions[2], tab.bounding_box(css(".stage")))
    tab.click("Throw")
    expect not tab.is_visible(refusal)
    tab.close()
  }
}

fn all_saved(tab: BrowserTab) -> List<(Text, Text?)> {
  tab.stored_keys(:local).sorted().map(name => (name, tab.stored(:local, name)))
}

test "a bad number opens what the tab would have, and changes nothing that's saved" {
  set_time_limit(120s)
  in_week = open_game()
  in_week.store(:local, "progress", `{"fewest_throws":{"monday":1}}`)
  in_season = open_game()
  load_season(in_season, 3, [:throw])
  before = all_saved(in_season)
  for tab in [in_season, in_week] {
    tab.visit("/?season=abc")
    expect tab.is_visible(refusal) and all_saved(tab) == before
  }

  expect in_week.is_visible("Tuesday's supper") and in_week.address() == "/"
  expect in_season.is_visible("4 throws left") and in_season.address() == "/?season=3"

  // What another tab does is no answer to the message.
  in_week.click("Back to season 3, evening 1")
  start_season(in_week, "5")
  in_week.click("Give it up")
  in_week.click("Throw")
  expect in_season.is_visible(refusal) and in_season.address() == "/?season=5"
}

test "the message about a bad number goes once a day or a season is chosen, and not before" {
  set_time_limit(120s)
  tab = open_game()
  tab.store(:local, "season", `{"id":"test","number":3,"moves":[]}`)
  tab.visit("/?season=0")
  tab.click("Wide")
  start_season(tab, "abc")
  start_season(tab, "5")
  tab.click("Keep it")
  wait(10s)
  expect tab.is_visible(refusal)
  choice = each("Monday", "Friday", "Back to season 3, evening 1", "Start season")
  tab.click(choice)
  if choice == "Start season" { tab.click("Give it up") }
  expect not tab.is_visible(refusal)
}

test "the message about a bad number outlasts a click on the water, and a wind-up that's called off" {
  tab = open_game(at: "/?season=abc")
  tab.point_at(css(".cove"), 500.0, 350.0)
  tab.pointer_down()
  tab.pointer_up()
  expect tab.is_visible(refusal)
  tab.pointer_down()
  wait(750ms)
  expect tab.is_visible("Let go when the ring turns gold.")
  tab.press("escape")
  tab.pointer_up()
  expect tab.is_visible(refusal)
  tab.press("t")
  expect not tab.is_visible(refusal)
}
