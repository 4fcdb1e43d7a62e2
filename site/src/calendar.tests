import test_tabs { css, wait }
import ./page_helpers {
  at_mondays_mullet, at_wednesdays_flounder, catch_wednesday_bream, catch_wednesday_flounder,
  open_game, start_throw, throw, waste_throw,
}

with test_tabs

test "a supper that's caught earns its stars, which last through a reload" {
  set_time_limit(120s)
  tab = open_game()
  throw(tab, at_mondays_mullet)
  tab.click("On to Tuesday")
  expect tab.is_visible("Sardines on toast") and tab.is_visible("5 throws left")
  expect tab.texts(css(".tally p")) == ["Swimming 35", "Kept 0", "Released 0"]
  tab.reload()
  expect tab.is_visible("Monday, caught in 1 throw") and tab.is_visible("Tuesday's supper")
}

test "a supper is saved as soon as it's in the net, so a reload during the haul loses nothing" {
  set_time_limit(120s)
  tab = open_game()
  start_throw(tab, at_mondays_mullet)
  wait(3s)
  expect tab.is_visible("On the bottom, with 14 fish in the net")
  tab.reload()
  expect tab.is_visible("Monday, caught in 1 throw")
}

test "a supper that takes all five throws earns one star, and nothing is saved until it's caught" {
  set_time_limit(120s)
  tab = open_game()
  catch_wednesday_bream(tab)
  tab.click("Back to the pier")
  for _ in 0..3 { waste_throw(tab) }
  expect tab.stored(:local, "progress") is none
  catch_wednesday_flounder(tab)
  expect tab.is_visible("Supper is caught, in 5 throws") and tab.texts(css(".award")) == ["★☆☆"]
  tab.reload()
  expect tab.is_visible("Wednesday, caught in 5 throws")
  expect tab.texts(css(".stars")).join(" ") == "☆☆☆ ☆☆☆ ★☆☆ ☆☆☆ ☆☆☆ ☆☆☆ ☆☆☆"
}

test "a replay improves on a day's best, and never spoils it" {
  set_time_limit(120s)
  (before, after) = each((1, "1 throw"), (4, "2 throws"))
  tab = open_game()
  tab.store(:local, "progress", `{"fewest_throws":{"wednesday":` + "{before}}}")
  catch_wednesday_bream(tab)
  tab.click("Back to the pier")
  catch_wednesday_flounder(tab)
  expect tab.texts(css(".award")) == ["★★☆"]
  tab.click("Replay Wednesday")
  expect tab.is_visible("Wednesday, caught in {after}") and tab.is_visible("5 throws left")
  expect tab.texts(css(".tally p")) == ["Swimming 23", "Kept 0", "Released 0"]
}

test "two tabs whose nets are out at once both save their suppers" {
  set_time_limit(120s)
  first = open_game()
  catch_wednesday_bream(first)
  first.click("Back to the pier")
  first.click("Wide")
  second = open_game()
  start_throw(first, at_wednesdays_flounder)
  start_throw(second, at_mondays_mullet)
  wait(6s)
  for tab in [first, second] {
    expect tab.texts(css(".stars")).join(" ") == "★★★ ☆☆☆ ★★☆ ☆☆☆ ☆☆☆ ☆☆☆ ☆☆☆"
  }
}

test "each day shows the stars for its fewest throws" {
  tab = open_game()
  tab.store(:local, "progress", `{"fewest_throws":{"monday":1,"wednesday":3,"thursday":4}}`)
  expect tab.texts(css(".stars")).join(" ") == "★★★ ☆☆☆ ★★☆ ★☆☆ ☆☆☆ ☆☆☆ ☆☆☆"
  expect tab.is_visible("3 of 7 suppers caught")
}

test "a saved best of no throws counts for nothing, and spoils no other day" {
  set_time_limit(120s)
  tab = open_game()
  tab.store(:local, "progress", `{"fewest_throws":{"monday":0,"tuesday":-3,"friday":2}}`)
  throw(tab, at_mondays_mullet)
  tab.reload()
  expect tab.texts(css(".stars")).join(" ") == "★★★ ☆☆☆ ☆☆☆ ☆☆☆ ★★☆ ☆☆☆ ☆☆☆"
  expect tab.is_visible("2 of 7 suppers caught") and tab.is_visible("Tuesday's supper")
}

test "changing the day while the net is out leaves that throw behind" {
  set_time_limit(120s)
  tab = open_game()
  tab.click("Throw")
  tab.click("Monday")
  expect tab.is_visible("4 throws left")
  tab.click("Friday")
  wait(6s)
  expect tab.is_visible("5 throws left") and tab.is_enabled("Throw")
  expect tab.texts(css(".tally p")) == ["Swimming 29", "Kept 0", "Released 0"]
}
