import random
import test_tabs { BrowserTab, css, wait }
import ./page_helpers {
  at_mondays_mullet, at_wednesdays_flounder, load_season, on_cove, open_game, readings, start_throw,
}

with test_tabs

// This is 2 m to the right and 8 m out.
fn press_on_water(tab: BrowserTab) {
  (x, y) = on_cove(tab, 936.0, 354.0)
  tab.point_at(css(".cove"), x, y)
  tab.pointer_down()
}

test "a click aims, and doesn't throw" {
  tab = open_game()
  press_on_water(tab)
  tab.pointer_up()
  expect readings(tab)[..3] == ["14° right", "8.2 m", "partly open"]
  expect tab.is_visible("5 throws left")
}

test "a press of a fifth of a second only aims, and one of three tenths throws" {
  set_time_limit(120s)
  (length, left) = each((200ms, "5 throws left"), (300ms, "4 throws left"))
  tab = open_game()
  wait(1s)
  press_on_water(tab)
  wait(length)
  tab.pointer_up()
  expect tab.is_visible(left)
}

test "the right button doesn't aim" {
  tab = open_game()
  (x, y) = on_cove(tab, 936.0, 354.0)
  tab.point_at(css(".cove"), x, y)
  tab.right_click(css(".cove"))
  expect readings(tab)[0] == "straight out"
}

test "a net waits in the air while its tab is hidden" {
  tab = open_game()
  tab.click("Throw")
  wait(250ms)
  tab.hide()
  wait(1m)
  tab.show()
  wait(250ms)
  expect tab.is_visible("The net opens…")
  wait(1s)
  expect tab.is_visible("The weights are sinking…")
}

test "holding winds up the spin, dragging moves the aim, and letting go throws" {
  tab = open_game()
  press_on_water(tab)
  wait(1500ms)
  expect tab.is_visible("Let go when the ring turns gold.")
  (x, y) = on_cove(tab, 744.0, 354.0)
  tab.point_at(css(".cove"), x, y)
  tab.pointer_up()
  expect readings(tab)[..3] == ["14° left", "8.2 m", "a full circle"]
  expect tab.is_visible("4 throws left") and tab.is_visible("The net opens…")

  // A press while the net is out does nothing.
  press_on_water(tab)
  wait(750ms)
  tab.pointer_up()
  expect tab.is_visible("4 throws left") and readings(tab)[0] == "14° left"
}

type Interruption = escape | leaving_the_picture | leaving_the_tab | another_day

test "a wind-up that's called off costs no throw, and puts the spin back" {
  set_time_limit(120s)
  tab = open_game()
  press_on_water(tab)
  wait(750ms)
  expect tab.value("Spin") != "45"
  match each(Interruption.all) {
    :escape => tab.press("escape")
    :leaving_the_picture => tab.hover(css("h1"))
    :leaving_the_tab => {
      tab.hide()
      tab.show()
    }
    :another_day => tab.press_in("Friday", "enter")
  }

  tab.pointer_up()
  expect tab.is_visible("5 throws left") and tab.value("Spin") == "45"
}

test "a second finger neither aims nor throws, and a canceled touch costs nothing" {
  tab = open_game(width: 390)
  (x, y) = on_cove(tab, 936.0, 354.0)
  tab.finger_down(css(".cove"), x, y)
  wait(750ms)
  tab.finger_down(css(".cove"), 30.0, 200.0, finger: 2)
  tab.finger_move(css(".cove"), 60.0, 200.0, finger: 2)
  tab.finger_up(finger: 2)
  tab.cancel_touch()
  wait(500ms)
  expect readings(tab)[0] == "14° right" and tab.value("Spin") == "45"
  expect tab.is_visible("5 throws left")
}

const cove = css(".cove")

fn open_phone(at: Str = "/?season=10") -> BrowserTab {
  tab = open_game(width: 390, at: at)
  tab.set_frame_rate(20)
  tab
}

test "a swipe costs no throw and leaves the spin as it was, but a mouse that does the same throws" {
  set_time_limit(120s)
  (steps, stride, rest) = each((8, 27.5, 0s), (2, 20.0, 1s))
  is_finger = each(true, false)
  tab = open_phone()
  if is_finger {
    tab.finger_down(cove, 200.0, 300.0)
  } else {
    tab.point_at(cove, 200.0, 300.0)
    tab.pointer_down()
  }

  for step in 1..=steps {
    wait(50ms)
    y = 300.0 - F64(step) * stride
    if is_finger { tab.finger_move(cove, 200.0, y) } else { tab.point_at(cove, 200.0, y) }
  }

  wait(rest)
  if is_finger { tab.finger_up() } else { tab.pointer_up() }
  expect tab.texts(css(".throws")) == [if is_finger { "5 throws left" } else { "4 throws left" }]
  expect (tab.value("Spin") == "45") == is_finger
}

test "a pinch costs no throw, whichever finger lifts first, and a new press then throws" {
  set_time_limit(120s)
  tab = open_phone()
  tab.finger_down(cove, 180.0, 200.0)
  wait(500ms)
  tab.finger_down(cove, 220.0, 200.0, finger: 2)
  tab.finger_move(cove, 120.0, 200.0)
  tab.finger_move(cove, 280.0, 200.0, finger: 2)
  for finger in each([1, 2], [2, 1]) {
    wait(500ms)
    tab.finger_up(finger: finger)
  }

  expect tab.texts(css(".throws")) == ["5 throws left"] and tab.value("Spin") == "45"
  tab.finger_down(cove, 200.0, 200.0)
  wait(1s)
  tab.finger_up()
  expect tab.texts(css(".throws")) == ["4 throws left"]
}

test "a finger that wobbles, is held and then moves throws toward where it lifts" {
  tab = open_phone()
  (x, y) = on_cove(tab, 936.0, 354.0)
  tab.finger_down(cove, x - 100.0, y)
  wait(100ms)
  tab.finger_move(cove, x - 80.0, y)
  wait(400ms)
  tab.finger_move(cove, x, y)
  tab.finger_up()
  expect readings(tab)[..2] == ["14° right", "8.2 m"] and tab.is_visible("4 throws left")
}

test "a finger that has rested on the cove since the net was out makes another a second finger" {
  set_time_limit(120s)
  tab = open_game(width: 390)
  tab.click("Throw")
  tab.finger_down(cove, 100.0, 200.0)
  wait(6s)
  tab.press("escape")
  for left in ["4 throws left", "3 throws left"] {
    tab.finger_down(cove, 200.0, 200.0, finger: 2)
    wait(1s)
    tab.finger_up(finger: 2)
    expect tab.texts(css(".throws")) == [left]
    if left == "4 throws left" { tab.cancel_touch() }
  }
}

test "a second finger puts the spin back and leaves the aim, and T still throws under both" {
  tab = open_phone()
  (x, y) = on_cove(tab, 936.0, 354.0)
  tab.finger_down(cove, x, y)
  wait(750ms)
  expect tab.value("Spin") != "45"
  tab.finger_down(cove, 100.0, 250.0, finger: 2)
  expect readings(tab)[..2] == ["14° right", "8.2 m"] and tab.value("Spin") == "45"
  expect tab.is_visible("5 throws left")
  tab.press("t")
  expect tab.is_visible("4 throws left")
  for finger in [1, 2] { tab.finger_up(finger: finger) }
  expect tab.is_visible("4 throws left")
}

test "a finger neither aims nor calls off a wind-up that the mouse has" {
  tab = open_phone()
  press_on_water(tab)
  wait(500ms)
  tab.finger_down(cove, 100.0, 250.0)
  wait(500ms)
  tab.finger_up()
  expect readings(tab)[0] == "14° right" and tab.is_visible("5 throws left")
  expect tab.is_visible("Let go when the ring turns gold.")
  tab.pointer_up()
  expect tab.is_visible("4 throws left")
}

test "a swipe costs no throw in the week either" {
  tab = open_phone(at: "/")
  tab.finger_down(cove, 200.0, 300.0)
  tab.finger_move(cove, 200.0, 269.0)
  wait(500ms)
  tab.finger_up()
  expect tab.is_visible("Monday's supper") and tab.is_visible("5 throws left")
}

// A finger on the cove, as the rule has it.
data Touch { age: Duration = 0s, is_called_off: Bool }

// These are 20, 30, 31, 35 and 80 pixels from where a finger came down.
const offsets = [(0.0, -20.0), (18.0, 24.0), (-31.0, 0.0), (25.0, -25.0), (0.0, 80.0)]

test "whatever three fingers do, a throw is spent only by a lone one that was held still at first" {
  set_time_limit(120s)
  tab = open_game(width: 390)
  load_season(tab, 10, [])
  var rng = random.new(each(1, 2, 3)), touches = Map<Int, Touch>(), throws = 0
  for _ in 0..80 {
    // One finger alone is the commonest.
    finger = if rng.below(8) == 0 { 1 + rng.below(3) } else { touches.keys().first() else 1 }
    x = 100.0 * F64(finger)
    var is_throw = false
    match (touches.get(finger), rng.below(3)) {
      (none, _) => {
        tab.finger_down(cove, x, 150.0, finger: finger)
        for _, edit other in touches { other.is_called_off = true }
        touches[finger] = Touch { is_called_off: touches.size > 0 }
      }
      (some(touch), 0) => {
        (across, down) = offsets[rng.below(offsets.size)]
        tab.finger_move(cove, x + across, 150.0 + down, finger: finger)
        if touch.age < 250ms and across * across + down * down > 900.0 {
          touches[finger] = Touch { ..touch, is_called_off: true }
        }
      }
      (some(touch), 1) => {
        tab.finger_up(finger: finger)
        is_throw = touch.age >= 250ms and not touch.is_called_off
        _ = touches.swap_remove(finger)
      }
      else => {}
    }

    expect tab.texts(css(".throws")) == [if is_throw { "4 throws left" } else { "5 throws left" }]
    if is_throw {
      throws += 1
      load_season(tab, 10, [])
    }

    pause = [100ms, 200ms, 300ms][rng.below(3)]
    wait(pause)
    for _, edit touch in touches { touch.age += pause }
  }

  expect throws >= 3
}

test "the side view shows the weights resting on the sand, at the ring's closed width" {
  tab = open_game()
  start_throw(tab, at_mondays_mullet)
  wait(3500ms)
  expect tab.is_visible("On the bottom, with 14 fish in the net")

  // The ring has closed from 2.4 m to 1.9 m, which is 175 of the view's 640 pixels.
  side = css(".cutaway canvas")
  zoom = tab.bounding_box(side).width / 640.0
  expect tab.color_at(side, 495.0 * zoom, 280.0 * zoom).r == 255
  expect tab.color_at(side, 510.0 * zoom, 280.0 * zoom).r < 200
}

// Counts the sandy points on a row of the side view that's 14 cm above the bottom.
fn flounder_in_view(tab: BrowserTab) -> Int {
  side = css(".cutaway canvas")
  zoom = tab.bounding_box(side).width / 640.0
  colors = List.filled_by(20, i => tab.color_at(side, (120.0 + F64(i) * 20.0) * zoom, 267.0 * zoom))
  colors.count(color => color.r > 140 and color.b < 110)
}

test "the side view shows flounder on the sand, and still shows them once they're in the net" {
  set_time_limit(120s)
  tab = open_game()
  tab.click("Wednesday")
  expect tab.is_visible("From the side, 2.0 m deep")
  tab.click("Fine")
  start_throw(tab, at_wednesdays_flounder)
  wait(250ms)
  expect flounder_in_view(tab) >= 2

  // A fine mesh sinks so slowly that two of the four creep out from under it.
  wait(4s)
  expect tab.is_visible("On the bottom, with 2 fish in the net") and flounder_in_view(tab) >= 2
}
