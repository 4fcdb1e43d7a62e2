import test_tabs { BrowserTab, css }
import ./page_helpers { at_mondays_mullet, open_game, throw }

with test_tabs

fn tallies(tab: BrowserTab) -> List<Text> { tab.texts(css(".tally p")) }

test "a throw over Monday's fourteen mullet keeps the three longest" {
  set_time_limit(120s)
  tab = open_game()
  expect tallies(tab) == ["Swimming 30", "Kept 0", "Released 0"]
  expect tab.texts(css(".supper li :is(b, small, strong)"))
    == ["3 mullet", "28 cm or longer", "0 of 3"]
  throw(tab, at_mondays_mullet)
  tab.click("Back to the pier")
  expect tab.is_visible("Supper is in the basket.")
  expect tallies(tab) == ["Swimming 16", "Kept 3", "Released 11"]
  expect [1, 2, 3].map(place => tab.count(css(".tally:nth-of-type({place}) i"))) == [16, 3, 11]
  expect tab.texts(css(".supper .filled strong")) == ["3 of 3"]

  tab.click("See the list")
  rows = tab.texts(css("tbody tr"))
  expect rows.size == 30 and rows.count(row => row.ends_with("Released")) == 11
  expect rows.count(row => row.contains("Sardine") and row.ends_with("Swimming")) == 16
  expect tab.texts(css("tbody tr > :first-child")) == List.filled_by(30, i => "{i + 1}")
  expect rows.filter(row => row.ends_with("Kept"))
    == ["1 Mullet 42 Kept", "8 Mullet 41 Kept", "10 Mullet 39 Kept"]
}
