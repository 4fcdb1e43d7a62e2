import test_tabs { BrowserTab, css, wait }
import ./playing { on_cove, open_game, readings }

with test_tabs

// This is 2 m to the right and 8 m out.
fn press_on_water(tab: BrowserTab) {
  (x, y) = on_cove(tab, 936.0, 354.0)
  tab.point_at(css(".cove"), x, y)
  tab.pointer_down()
}

test "a click aims, and doesn't throw" {
  tab = open_game()
  press_on_water(tab)
  tab.pointer_up()
  expect readings(tab)[..3] == ["14° right", "8.2 m", "partly open"]
  expect tab.is_visible("5 throws left")
}

test "holding winds up the spin, dragging moves the aim, and letting go throws" {
  tab = open_game()
  press_on_water(tab)
  wait(1500ms)
  expect tab.is_visible("Let go when the ring turns gold.")
  (x, y) = on_cove(tab, 744.0, 354.0)
  tab.point_at(css(".cove"), x, y)
  tab.pointer_up()
  expect readings(tab)[..3] == ["14° left", "8.2 m", "a full circle"]
  expect tab.is_visible("4 throws left") and tab.is_visible("The net opens…")

  // A press while the net is out does nothing.
  press_on_water(tab)
  wait(750ms)
  tab.pointer_up()
  expect tab.is_visible("4 throws left") and readings(tab)[0] == "14° left"
}

test "a wind-up that's called off costs no throw, and puts the spin back" {
  tab = open_game()
  press_on_water(tab)
  wait(750ms)
  expect tab.value("Spin") != "45"
  if each(true, false) { tab.press("escape") } else { tab.hover(css("h1")) }
  tab.pointer_up()
  expect tab.is_visible("5 throws left") and tab.value("Spin") == "45"
}

test "a second finger neither aims nor throws, and a canceled touch costs nothing" {
  tab = open_game(width: 390)
  (x, y) = on_cove(tab, 936.0, 354.0)
  tab.finger_down(css(".cove"), x, y)
  wait(750ms)
  tab.finger_down(css(".cove"), 30.0, 200.0, finger: 2)
  tab.finger_up(finger: 2)
  tab.cancel_touch()
  wait(500ms)
  expect readings(tab)[0] == "14° right" and tab.value("Spin") == "45"
  expect tab.is_visible("5 throws left")
}

test "the side view shows the weights resting on the sand, at the ring's closed width" {
  tab = open_game()
  tab.type("Spin", "64")
  tab.type("Direction", "-22")
  tab.click("Throw")
  wait(3500ms)
  expect tab.is_visible("On the bottom, with 14 fish in the net")

  // The ring has closed from 2.4 m to 1.9 m, which is 175 of the view's 640 pixels.
  side = css(".cutaway canvas")
  zoom = tab.bounding_box(side).width / 640.0
  expect tab.color_at(side, 495.0 * zoom, 280.0 * zoom).r == 255
  expect tab.color_at(side, 510.0 * zoom, 280.0 * zoom).r < 200
}
