import test_tabs { BrowserTab, css, wait }
import ./page_helpers {
  at_mondays_mullet, at_nothing, damage_notice, load_season, lost_throws, open_game, standing,
  start_season, start_throw, throw, throw_at_season_tens_mullet,
}
import ./rule_helpers { ids_of }

with test_tabs

test "a reload with the net in the air spends the throw, and a second tab shares what's left" {
  set_time_limit(120s)
  first = open_game()
  start_season(first, "10")
  throw_at_season_tens_mullet(first)
  wait(500ms)
  first.reload()
  wait(4s)
  expect standing(first)
    == "Season 10, evening 1 of 7; Total 0; 4 throws left; Swimming 43; Kept 0; Released 0"
  second = open_game()
  expect standing(second) == standing(first)
  second.click("Throw")
  expect first.is_visible("3 throws left") and second.is_visible("3 throws left")
}

test "a fifth throw that a reload cuts off leaves supper short" {
  tab = open_game()
  load_season(tab, 10, lost_throws(4))
  throw_at_season_tens_mullet(tab)
  tab.reload()
  expect tab.is_visible("The light has gone, and supper is short.")
  tab.press("t")
  tab.click("Next evening")
  expect standing(tab).starts_with("Season 10, evening 2 of 7; Total 0; 5 throws left")
}

test "a haul is saved as the weights meet the bottom" {
  set_time_limit(120s)
  tab = open_game()
  start_season(tab, "10")
  throw_at_season_tens_mullet(tab)
  wait(3500ms)
  expect tab.is_visible("On the bottom, with 6 fish in the net")
  tab.reload()
  expect standing(tab) == "Season 10, evening 1 of 7; Total 220; Swimming 37; Kept 3; Released 3"
}

test "a visit to the week costs only the net that was out, and a reload stays where it was" {
  set_time_limit(120s)
  tab = open_game()
  load_season(tab, 10, [:throw, :land(ids_of(:mullet, [42, 22]))])
  throw_at_season_tens_mullet(tab)
  tab.click("Monday")
  tab.click("Medium")
  throw(tab, at_mondays_mullet)
  expect tab.texts(css(".award")) == ["★★★"]
  tab.reload()
  expect tab.is_visible("Tuesday's supper")
  tab.click("Back to season 10, evening 1")
  tab.reload()
  expect standing(tab)
    == "Season 10, evening 1 of 7; Total 32; 3 throws left; Swimming 41; Kept 1; Released 1"
  expect tab.texts(css(".supper li :is(b, small, strong)"))
    == ["3 mullet", "32 cm or longer", "1 of 3"]
}

fn two_tabs_on_season_ten() -> (BrowserTab, BrowserTab) {
  first = open_game()
  start_season(first, "10")
  (first, open_game())
}

test "two nets that come down on the same fish at once cost two throws, and land each fish once" {
  set_time_limit(120s)
  (first, second) = two_tabs_on_season_ten()
  for tab in [first, second] { throw_at_season_tens_mullet(tab) }
  wait(6s)
  for tab in [first, second] {
    expect standing(tab) == "Season 10, evening 1 of 7; Total 200; Swimming 37; Kept 3; Released 3"
  }

  expect [first, second].map(tab => tab.count(css(".rank li"))).sorted() == [0, 6]
}

test "a net waits in a hidden tab, and then finds only the fish that the other tab left" {
  set_time_limit(120s)
  (first, second) = two_tabs_on_season_ten()
  throw_at_season_tens_mullet(first)
  first.hide()
  throw_at_season_tens_mullet(second)
  wait(6s)
  first.show()
  wait(6s)
  expect first.is_visible("The net came up empty. On the way down, 5 slipped through the mesh.")
  expect second.count(css(".rank li")) == 6
  expect standing(first) == "Season 10, evening 1 of 7; Total 200; Swimming 37; Kept 3; Released 3"
}

test "a board goes on naming its own throw while another tab throws" {
  set_time_limit(120s)
  (first, second) = two_tabs_on_season_ten()
  throw(first, at_nothing)
  second.click("Throw")
  expect first.is_visible("The haul from throw 1") and first.is_visible("3 throws left")
}

test "a net catches nothing once another tab has gone on to the next evening, or started afresh" {
  set_time_limit(120s)
  (first, second) = two_tabs_on_season_ten()
  load_season(first, 10, lost_throws(4))
  throw_at_season_tens_mullet(first)
  evening = each(1, 2)
  if evening == 1 { start_season(second, "10") }
  second.click(if evening == 1 { "Give it up" } else { "Next evening" })
  start_throw(second, at_nothing)
  wait(6s)
  for tab in [first, second] {
    expect standing(tab)
      == "Season 10, evening {evening} of 7; Total 0; 4 throws left; Swimming 43; Kept 0; Released 0"
  }
}

test "a damaged season is dropped, and the week keeps its stars" {
  set_time_limit(120s)
  damaged = each(
    `{"id":"test","number":10,"moves":["thr`,
    `{"id":"test","number":0,"moves":[]}`,
    `{"id":"test","number":10}`,
    `{"id":"test","number":10,"moves":["throw",{"land":[43]}]}`,
    `{"id":"test","number":10,"moves":["throw","move_on"]}`,
  )
  tab = open_game()
  tab.store(:local, "progress", `{"fewest_throws":{"monday":1}}`)
  start_season(tab, "10")
  tab.store(:local, "season", damaged)
  expect tab.is_visible("Monday's supper")
  tab.reload()
  expect tab.is_visible("Tuesday's supper") and tab.is_visible("Monday, caught in 1 throw")
  expect tab.is_visible(damage_notice)
  start_season(tab, "2")
  expect standing(tab).starts_with("Season 2, evening 1 of 7; Total 0; 5 throws left")
  expect not tab.is_visible(damage_notice)
}

test "a throw that the browser won't save isn't made, so no reload can win it back" {
  set_time_limit(120s)
  tab = open_game()
  start_season(tab, "10")
  before = standing(tab)
  tab.set_storage_full(true)
  throw_at_season_tens_mullet(tab)
  expect tab.is_visible("This browser won't save, so the season can't go on.")
  expect standing(tab) == before
  tab.set_storage_full(false)
  tab.click("Throw")
  expect tab.is_visible("The net opens…")
  tab.reload()
  expect tab.is_visible("4 throws left")
}

test "a new tab opens on all that an earlier visit saved" {
  earlier = open_game()
  earlier.store(:local, "progress", `{"fewest_throws":{"monday":1,"tuesday":4}}`)
  earlier.store(:local, "bests", `{"totals":[[1,1500],[2,900]]}`)
  earlier.store(:local, "muted", "true")
  earlier.store(:local, "in-season", "true")
  earlier.store(:local, "season", `{"id":"t","number":10,"moves":["throw",{"land":[29,25]}]}`)
  tab = open_game()
  expect tab.address() == "/?season=10"
  expect standing(tab)
    == "Season 10, evening 1 of 7; Total 82; 4 throws left; Swimming 41; Kept 2; Released 0"
  expect tab.texts(css(".supper li :is(b, strong)")) == ["3 mullet", "2 of 3"]
  expect tab.texts(css(".stars")).join(" ") == "★★★ ★☆☆ ☆☆☆ ☆☆☆ ☆☆☆ ☆☆☆ ☆☆☆"
  expect tab.attribute("Mute", "aria-pressed") == "true" and tab.value("Season number") == "3"
}
