import test_tabs { css, wait }
import ./playing { open_game, throw }

with test_tabs

test "a supper that's caught earns its stars, which last through a reload" {
  set_time_limit(120s)
  tab = open_game()
  throw(tab, -22, 50, 64)
  tab.click("On to Tuesday")
  expect tab.is_visible("Sardines on toast") and tab.is_visible("5 throws left")
  expect tab.texts(css(".tally p")) == ["Swimming 35", "Kept 0", "Released 0"]
  tab.reload()
  expect tab.is_visible("Monday, caught in 1 throw") and tab.is_visible("Tuesday's supper")
}

test "each day shows the stars for its fewest throws" {
  tab = open_game()
  tab.store(:local, "progress", `{"fewest_throws":{"monday":1,"wednesday":3,"thursday":4}}`)
  expect tab.texts(css(".stars")).join(" ") == "★★★ ☆☆☆ ★★☆ ★☆☆ ☆☆☆ ☆☆☆ ☆☆☆"
  expect tab.is_visible("3 of 7 suppers caught")
}

test "changing the day while the net is out leaves that throw behind" {
  set_time_limit(120s)
  tab = open_game()
  tab.click("Throw")
  tab.click("Monday")
  expect tab.is_visible("4 throws left")
  tab.click("Friday")
  wait(6s)
  expect tab.is_visible("5 throws left") and tab.is_enabled("Throw")
  expect tab.texts(css(".tally p")) == ["Swimming 29", "Kept 0", "Released 0"]
}
