import test_tabs { BrowserTab, css, wait }
import ./page_helpers { at_mondays_mullet, open_game, readings, set_sliders }

with test_tabs

test "the keys set up a throw, and make it just once" {
  tab = open_game()
  for key in ["left", "left", "right", "up", "up", "down", "d", "d", "a", "1", "t", "t"] {
    tab.press(key)
  }

  expect readings(tab) == ["2° left", "8.2 m", "partly open", "holds over 11 cm"]
  expect tab.value("Spin") == "48" and tab.is_visible("4 throws left")
}

test "each number key chooses its mesh" {
  tab = open_game()
  for (key, gap) in [("3", 30), ("2", 20), ("1", 11)] {
    tab.press(key)
    expect readings(tab)[3] == "holds over {gap} cm"
  }
}

test "a held arrow key keeps turning" {
  tab = open_game()
  tab.key_down("right")
  tab.key_repeat("right")
  expect tab.value("Direction") == "4"
}

test "a slider that has the focus keeps the arrow keys for itself" {
  tab = open_game()
  tab.press_in("Spin", "right")
  tab.press("t")
  expect tab.value("Spin") == "46" and tab.value("Direction") == "0"
  expect tab.is_visible("4 throws left")
}

test "the keys do nothing behind the instructions" {
  tab = open_game()
  tab.click("How to play")
  tab.press("t")
  tab.click("Close")
  expect tab.is_visible("5 throws left")
}

fn aim_at_nothing(tab: BrowserTab) {
  tab.type("Direction", "45")
  tab.type("Strength", "0")
}

fn hold_enter(tab: BrowserTab) {
  tab.key_down("enter")
  for _ in 0..3 { tab.key_repeat("enter") }
  tab.key_up("enter")
}

test "Enter puts the haul away and is back on Throw, which only a fresh press works" {
  set_time_limit(120s)
  tab = open_game()
  aim_at_nothing(tab)
  tab.press_in("Throw", "enter")
  wait(6s)
  expect tab.is_focused("Back to the pier")
  hold_enter(tab)
  expect tab.is_focused("Throw") and tab.is_visible("4 throws left")
  tab.press("enter")
  expect tab.is_visible("3 throws left")
}

type WayOut = held_enter | escape | space | pointer

fn put_away(tab: BrowserTab, way: WayOut) {
  match way {
    :held_enter => hold_enter(tab)
    :escape => tab.press("escape")
    :space => tab.press("space")
    :pointer => tab.click("Back to the pier")
  }
}

test "the focus comes back to the button all evening, however a haul is put away" {
  set_time_limit(120s)
  tab = open_game(width: 390)
  aim_at_nothing(tab)
  tab.focus("Throw")
  for done, way in WayOut.all {
    tab.press("enter")

    // It comes back even if the next throw was being set up meanwhile.
    if way == :escape { tab.press_in("Spin", "left") }
    wait(5s)
    put_away(tab, way)
    left = (4 - done).with_noun("throw", "throws")
    expect tab.is_focused("Throw") and tab.is_visible("{left} left")
  }

  tab.press("space")
  wait(5s)
  hold_enter(tab)
  expect tab.is_focused("Start again") and tab.is_visible("It's too dark to throw again.")
  tab.press("enter")
  expect tab.is_focused("Throw") and tab.is_visible("5 throws left")
}

test "each of a caught supper's buttons gives the focus back, and a held Enter goes no further" {
  set_time_limit(120s)
  (choice, focused, shown) = each(
    ("Back to the pier", "Start again", "Supper is in the basket."),
    ("Replay Monday", "Throw", "5 throws left"),
    ("On to Tuesday", "Throw", "5 throws left"),
  )
  tab = open_game(width: 390)
  set_sliders(tab, at_mondays_mullet)
  tab.press_in("Throw", "enter")
  wait(6s)
  tab.focus(choice)
  hold_enter(tab)
  expect tab.is_focused(focused) and tab.is_visible(shown)
}

test "Start again gets the focus even if a slider was moved while the last net was out" {
  set_time_limit(120s)
  tab = open_game(width: 390)
  set_sliders(tab, at_mondays_mullet)
  tab.press_in("Throw", "enter")
  tab.click("Spin")
  wait(6s)
  tab.press("escape")
  expect tab.is_focused("Start again")
}

test "after a throw by T the focus goes back where it was, and a held Enter doesn't press that" {
  set_time_limit(120s)
  tab = open_game(width: 390)

  // This throw is abandoned, so its button is owed nothing.
  tab.click("Tuesday")
  tab.press_in("Throw", "enter")
  tab.press_in("Monday", "enter")

  set_sliders(tab, at_mondays_mullet)
  tab.press_in("Monday", "t")
  wait(6s)
  expect tab.is_focused("On to Tuesday")
  hold_enter(tab)
  expect tab.is_focused("Monday, caught in 1 throw") and tab.is_visible("Tuesday's supper")
}

test "the example in README.md runs as shown" {
  set_time_limit(120s)
  tab = open_game()
  tab.click("Wednesday")
  for (key, times) in [("3", 1), ("left", 12), ("down", 1), ("d", 7)] {
    for _ in 0..times { tab.press(key) }
  }

  expect readings(tab) == ["24° left", "7.8 m", "a full circle", "holds over 30 cm"]
  wait(each(0s, 17s))
  tab.press("t")
  wait(6s)
  expect tab.texts(css(".rank[aria-label=Flounder] :is(header p, li)"))
    == ["2 of 2 in the basket", "39 kept", "34 kept"]
}
