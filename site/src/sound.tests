import test_tabs { wait }
import ./page_helpers { at_mondays_mullet, open_game, start_throw, throw, waste_throw }

type FakeSpeaker {}

FakeSpeaker is Speaker {
  fn play(self, _cue: Cue) {}
  fn stop(self) {}
}

with test_tabs, Speaker = FakeSpeaker {}

fn heard() -> List<Cue> { Speaker.play.calls.map(call => call.args.cue) }

test "each part of a throw sounds once, and only a supper gets the fanfare" {
  set_time_limit(120s)
  tab = open_game()
  waste_throw(tab)
  expect heard() == [:whoosh, :splash, :thud]
  tab.click("Tuesday")
  tab.click("Monday")
  throw(tab, at_mondays_mullet)
  expect heard()[3..] == [:whoosh, :splash, :thud, :fanfare]
}

test "a muted page plays nothing, even after a reload, until it's unmuted" {
  set_time_limit(120s)
  tab = open_game()
  expect tab.attribute("Mute", "aria-pressed") == "false"
  tab.click("Mute")
  tab.reload()
  expect tab.attribute("Mute", "aria-pressed") == "true"
  throw(tab, at_mondays_mullet)
  tab.click("On to Tuesday")
  tab.click("Mute")
  expect heard() == []
  tab.click("Throw")
  expect heard() == [:whoosh]
}

test "muting cuts off a splash that has just begun" {
  tab = open_game()
  tab.click("Throw")
  wait(1500ms)
  expect heard() == [:whoosh, :splash] and Speaker.stop.calls.is_empty()
  tab.click("Mute")
  expect Speaker.stop.calls.size == 1
}

// The board covers the button during the fanfare, but the setting is shared with other tabs.
test "whenever another tab mutes, the sound stops, and nothing more is played" {
  set_time_limit(120s)
  (moment, cues_so_far) = each((500ms, 1), (1500ms, 2), (3s, 3), (5s, 4))
  tab = open_game()
  start_throw(tab, at_mondays_mullet)
  wait(moment)
  expect heard().size == cues_so_far and Speaker.stop.calls.is_empty()
  tab.store(:local, "muted", "true")
  expect Speaker.stop.calls.size == 1
  wait(5s - moment)
  expect heard().size == cues_so_far
}
