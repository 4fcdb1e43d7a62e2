// A season that the player has asked for, by typing its number or by opening its address.
import widgets/dialog
import ./address
import ./almanac { SeasonNumber }
import ./focus
import ./game
import ./link { leads_back }
import ./logbook { Bookmark }
import ./saves

pub data Request { number: SeasonNumber, is_by_address: Bool }

// It waits here until its season is on the screen, or has been turned down.
var waiting: Request? = address.named.map(number => Request { number, is_by_address: true })

// Whether the player has been shown a question about the request that's waiting.
var has_asked = false

// How many seasons have been started by typing their numbers.
pub var typed_starts = 0

// An address overwrites a damaged season before the player can be told, so that's told afterward.
var in_place_of_damage: Bookmark? = none

pub live has_dropped_damage =
  @in_place_of_damage is not none and @in_place_of_damage == saves.bookmark

pub fn ask_for(number: SeasonNumber) { @waiting = Request { number, is_by_address: false } }

// Another tab may change the saved season while the question waits, and then it's thought out anew.
task grant_request {
  run while @waiting is not none
  restart on saves.bookmark

  request = @waiting else return
  (saved, was_damaged) = (saves.bookmark, saves.is_damaged)
  if request.is_by_address and leads_back(request.number, saved) {
    game.choose_season()
  } else if await may_replace(saved, request) {
    // If that's no longer the saved season, this tab has just found out, and this task restarts.
    if not saves.begin(request.number, saved) { return }
    game.choose_season()
    if not request.is_by_address {
      @typed_starts += 1
      focus.go_to_next_move()
    } else if was_damaged {
      @in_place_of_damage = saves.bookmark
    }
  }

  @waiting = none
  @has_asked = false
}

// Returns true if there's nothing to lose, or the player is willing to lose it. Once they've been
// asked about one season, not even a finished one goes in its place without being named.
fn may_replace(saved: Bookmark?, request: Request) -> Bool {
  at_stake = saved else return true
  is_finished = saves.season?.is_finished() == true
  if is_finished and not @has_asked { return true }
  @has_asked = true
  state = if is_finished {
    "It's finished, and its best will be kept."
  } else {
    "It's on evening {at_stake.evening}, and only a finished season sets a best."
  }

  reason = " The address that you opened starts season {request.number}."
  await dialog.confirm(
    "Give up season {at_stake.number}?",
    detail: state + if request.is_by_address { reason } else { "" },
    accept: "Give it up",
    decline: "Keep it",
    is_destructive: true,
  )
}
