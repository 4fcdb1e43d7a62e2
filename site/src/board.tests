import test_tabs { css, role }
import ./playing { open_game, throw }

with test_tabs

test "a haul is laid out longest first, and to scale against the ordered length" {
  set_time_limit(120s)
  tab = open_game()
  throw(tab, -22, 50, 64)
  expect tab.is_visible("Supper, in one throw of the net!")
  expect tab.is_visible("You caught 14, kept 3 and released 11.")
  expect tab.is_visible("3 of 3 in the basket")
  expect tab.texts(css(".rank li")).join(", ")
    == "42 kept, 41 kept, 39 kept, 38 spare, 36 spare, "
      + "35 spare, 33 spare, 32 spare, 30 spare, 29 spare, 27 short, 26 short, 24 short, 22 short"

  mark = tab.bounding_box(css(".mark", text: "28 cm"))
  fish = tab.bounding_boxes(css(".fish"))
  expect fish[0].height == mark.height * 1.5
  expect fish.count(box => box.y < mark.y) == 10
}

test "the six mullet of 30 cm or less slip through a wide mesh" {
  set_time_limit(120s)
  tab = open_game()
  tab.click("Wide")
  throw(tab, -22, 50, 64)
  expect tab.is_visible(
    "You caught 8, kept 3 and released 5. On the way down, 6 slipped through the mesh."
  )
}

test "five empty throws end the evening, and it can be started again" {
  set_time_limit(120s)
  tab = open_game()
  for number in 1..=4 {
    throw(tab, 45, 0, 0)
    expect tab.is_visible("The haul from throw {number}")
    expect tab.is_visible("The net came up empty.") and tab.is_visible("None this time")
    expect tab.is_visible("0 of 3 in the basket")
    tab.press("escape")
  }

  throw(tab, 45, 0, 0)
  expect tab.is_visible("The light has gone, and supper is short")
  tab.click("Back to the pier")
  expect not tab.is_visible(role(:button, "Throw"))
  tab.click("Start again")
  expect tab.is_enabled("Throw") and tab.is_visible("0 of 7 suppers caught")
}
