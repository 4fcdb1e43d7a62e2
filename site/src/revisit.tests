import test_tabs
import ./page_helpers { open_game, start_season }

with test_tabs

test "each tab reloads to what it was playing itself" {
  first = open_game()
  start_season(first, "10")
  second = open_game()
  first.click("Friday")
  for tab in [second, first] { tab.reload() }
  expect first.is_visible("Monday's supper") and second.is_visible("Season 10, evening 1 of 7")
}

test "a new tab opens on the week or the season, as another tab last chose" {
  first = open_game(at: "/?season=10")
  first.click("Friday")
  second = open_game()
  expect second.is_visible("Monday's supper")
  second.click("Back to season 10, evening 1")
  third = open_game()
  expect third.is_visible("Season 10, evening 1 of 7") and third.address() == "/?season=10"
  expect first.is_visible("Friday's supper") and first.address() == "/"
}
