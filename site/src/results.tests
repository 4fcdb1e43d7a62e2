import random
import test_tabs { BrowserTab, css, wait }
import ./aim { Aim }
import ./page_helpers {
  is_within, load_season, lost_evenings, lost_throws, open_game, screen_of, start_season,
  start_throw,
}
import ./rule_helpers { ids_of, wild_throw }
import ./season { Move }

with test_tabs

fn sums(tab: BrowserTab) -> List<Text> { tab.texts(css(".sums span")) }

// Season 1's suppers are caught until the total is near, and the last haul is then found by trial.
fn moves_that_earn(total: Int) -> List<Move> {
  var season = Season(1), moves = List<Move>(), rng = random.new(total)
  for _ in 0..6 {
    wanted = season.ledger.listed_as(:swimming).filter(fish => season.ledger.order.accepts(fish))
    supper: List<Move> = [:throw, :land(wanted.map(fish => fish.id)), :move_on]
    for move in if season.total() < total - 300 { supper } else { lost_evenings(1) } {
      expect season.play(move)
      moves.push(move)
    }
  }

  for _ in 0..5000 {
    haul = rng.sample(List.filled_by(43, id => id), rng.below(44))
    last = lost_throws(4) + [Move.throw, :land(haul)]
    var tried = copy season
    for move in last { expect tried.play(move) }
    if tried.total() == total { return moves + last }
  }

  panic("some haul comes to that total")
}

test "after the seventh evening, the results have each evening's fish and points" {
  set_time_limit(120s)
  tab = open_game()
  bass = ids_of(:bass, [58, 54, 38])
  first: List<Move> = [:throw, :land(bass), :move_on]
  second = [Move.throw, :land(bass)] + lost_throws(4) + [Move.move_on]
  load_season(tab, 1, first + second + lost_evenings(4) + lost_throws(4))
  expect tab.value("Season number") == "1"
  start_throw(tab, wild_throw)
  wait(7s)
  expect tab.texts(css("dialog footer button")) == ["Back to the pier", "See results"]
  tab.press("enter")
  expect tab.texts(css("tbody tr"))
    == ["1 2 1 232", "2 0 3 -30", "3 0 0 0", "4 0 0 0", "5 0 0 0", "6 0 0 0", "7 0 0 0"]
  expect sums(tab) == ["Total 202", "Your best 202"]
  for (width, height) in [(844, 390), (667, 375), (360, 640)] {
    tab.resize(width, height)
    dialog = tab.bounding_box(css("dialog"))
    expect is_within(dialog, screen_of(width, height))
    expect tab.bounding_boxes(css("tbody tr, .sums")).count(box => is_within(box, dialog)) == 8
  }

  tab.press("escape")
  expect tab.is_focused("See results") and tab.value("Season number") == "2"

  // The best outlasts the season that set it.
  tab.store(:local, "season", "damaged")
  tab.reload()
  expect tab.value("Season number") == "2"
}

test "a season that's finished with 1,500 and again with 1,200 keeps its best, and offers the next" {
  set_time_limit(120s)
  tab = open_game()
  for (total, shown) in [(1500, "Total 1,500"), (1200, "Total 1,200")] {
    load_season(tab, 1, moves_that_earn(total))
    tab.click("See results")
    expect sums(tab) == [shown, "Your best 1,500"]
    tab.click("Close")
    expect tab.value("Season number") == "2"

    // There's nothing to ask, since it's finished.
    start_season(tab, "1")
    expect tab.texts(css(".day span")) == ["Season 1, evening 1 of 7", "Total 0"]
  }

  tab.reload()
  expect tab.value("Season number") == "2"
}

test "a season that's given up on its last evening sets no best" {
  tab = open_game()
  load_season(tab, 1, lost_evenings(6) + [:throw])
  start_season(tab, "5")
  tab.click("Give it up")
  expect tab.value("Season number") == "1" and tab.stored(:local, "bests") is none
}

test "a last throw that a reload cuts off still finishes the season" {
  tab = open_game()
  load_season(tab, 1, lost_evenings(6) + lost_throws(4))
  tab.click("Throw")
  tab.reload()
  expect tab.value("Season number") == "2"
  tab.click("See results")
  expect sums(tab) == ["Total 0", "Your best 0"]
}

test "a best isn't set while the last net is out, since that may lose points" {
  set_time_limit(120s)
  first = open_game()

  // With the ordered bream and mullet landed already, the last net has only flounder to release.
  bream_and_mullet = List.filled_by(20, i => 11 + i)
  load_season(
    first,
    1,
    lost_evenings(6) + [:throw, :land(bream_and_mullet), :throw, :throw, :throw],
  )
  first.click("Wide")
  start_throw(first, Aim { direction: 9, strength: 37, spin: 69 })
  second = open_game()
  expect second.is_visible("Total 85")
  wait(6s)
  second.click("See results")
  expect sums(second) == ["Total 25", "Your best 25"]
}
