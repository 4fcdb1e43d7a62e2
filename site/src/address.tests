import test_tabs { open_blank_tab }
import ./playing { load_season, open_game, start_season }

with test_tabs

test "the address follows the screen, and adds no step for the Back button" {
  tab = open_game()
  tab.visit("/elsewhere")
  tab.visit("/")
  tab.type("Spin", "12")
  start_season(tab, "3")
  expect tab.address() == "/?season=3"
  tab.click("Friday")
  expect tab.address() == "/"
  tab.click("Back to season 3, evening 1")
  expect tab.address() == "/?season=3"

  // Loading the page again would have put the slider back.
  expect tab.value("Spin") == "12"
  tab.back()
  expect tab.address() == "/elsewhere"
}

test "the address follows a season that a new tab opens on, or that another replaces or damages" {
  first = open_game()
  load_season(first, 3, [:throw])
  second = open_game()
  expect second.address() == "/?season=3"
  start_season(first, "9999")
  expect first.address() == "/?season=3"
  first.click("Give it up")
  expect [first.address(), second.address()] == ["/?season=9999", "/?season=9999"]
  second.store(:local, "season", "damaged")
  expect second.is_visible("Monday's supper") and second.address() == "/"
}
