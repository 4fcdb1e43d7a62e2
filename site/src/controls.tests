import test_tabs { BrowserTab, css, wait }
import ./page_helpers {
  at_mondays_mullet, color_of, open_game, readings, throw, throw_at_season_tens_mullet,
}

with test_tabs

test "the sliders and the mesh say what they're set to" {
  tab = open_game()
  expect readings(tab) == ["straight out", "8.0 m", "partly open", "holds over 20 cm"]
  tab.type("Direction", "-30")
  tab.type("Strength", "25")
  tab.type("Spin", "74")
  tab.click("Wide")
  expect readings(tab) == ["30° left", "6.0 m", "a full circle", "holds over 30 cm"]
}

test "the mark is drawn where the net will land, in gold if it will open fully" {
  tab = open_game()
  tab.type("Direction", "30")
  tab.type("Strength", "0")
  wait(500ms)

  // That's 2 m to the right, and 3.46 m out.
  expect color_of(tab, 964.0, 502.0).b == 255
  tab.type("Spin", "89")
  wait(250ms)
  mark = color_of(tab, 964.0, 502.0)
  expect (mark.r, mark.g, mark.b) == (255, 208, 112)
}

test "the net is drawn where it was aimed, and can't be thrown again while it's out" {
  tab = open_game()
  tab.type("Direction", "30")
  tab.type("Strength", "0")
  tab.click("Throw")
  expect tab.is_disabled("Throw")
  wait(250ms)
  expect color_of(tab, 964.0, 502.0).r < 100

  // Moving a slider doesn't steer a net that has left the hand.
  tab.type("Direction", "-30")
  wait(1250ms)

  // By now the horn has sunk two pixels below the mark.
  expect color_of(tab, 964.0, 504.0).r > 200
}

test "a double click on Start again doesn't go on to throw" {
  set_time_limit(120s)
  tab = open_game(width: 390)
  throw(tab, at_mondays_mullet)
  tab.click("Back to the pier")
  wait(1s)
  tab.double_click("Start again")
  expect tab.is_visible("5 throws left")
}

fn settings(tab: BrowserTab) -> List<Text> {
  sliders = ["Direction", "Strength", "Spin"].map(name => tab.value(name))
  sliders + tab.texts(css(".segmented [aria-pressed=true]"))
}

test "the sliders and the mesh stay as they're set from one evening to the next, until a reload" {
  set_time_limit(120s)
  tab = open_game(at: "/?season=10")
  throw_at_season_tens_mullet(tab)
  wait(6s)
  for choice in ["Next evening", "Friday"] {
    tab.click(choice)
    expect settings(tab) == ["13", "91", "52", "Wide"]
  }

  tab.reload()
  expect tab.is_visible("Monday's supper") and settings(tab) == ["0", "50", "45", "Medium"]
}
