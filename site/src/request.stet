// A season that the player has asked for, by typing its number or by opening its address.
import widgets/dialog
import ./address
import ./almanac { SeasonNumber }
import ./chooser
import ./game
import ./logbook { Bookmark }
import ./saves

pub data Request {
  number: SeasonNumber,
  is_by_address: Bool,
  // Whether the player has been shown a question about it.
  has_asked: Bool = false,
}

// It waits here until its season is on the screen, or has been turned down.
var waiting: Request? = address.named.map(number => Request { number, is_by_address: true })

pub fn ask_for(number: SeasonNumber) { @waiting = Request { number, is_by_address: false } }

// Another tab may change the saved season while the question waits, and then it's thought out anew.
task grant_request {
  restart on @waiting?.number, saves.bookmark

  request = @waiting else return
  match await decide(request, saves.bookmark) {
    :granted => {
      game.choose_season()
      if not request.is_by_address { chooser.finish() }
    }
    :declined => {}
    // This tab has only just found that another season is saved, so this task restarts.
    :out_of_date => return
  }

  @waiting = none
}

type Outcome = granted | declined | out_of_date

// Once a request is granted, the season that it names is the saved one.
fn decide(request: Request, saved: Bookmark?) -> Outcome {
  // A request never leads to another season than the one that it names.
  claim if result == :granted {
    saved?.number == request.number or saves.begin(request.number) returned true
  }

  // The saved season's own address always leads back to it, however far it has got.
  claim if request.is_by_address and saved?.number == request.number { result == :granted }

  if request.is_by_address and request.number == saved?.number { return :granted }
  if not await may_replace(saved, request) { return :declined }
  if saves.begin(request.number, saved, request.is_by_address) { :granted } else { :out_of_date }
}

// Returns true if there's nothing to lose, or the player is willing to lose it. Once they've been
// asked about one season, not even a finished one goes in its place without being named.
fn may_replace(saved: Bookmark?, request: Request) -> Bool {
  at_stake = saved else return true
  is_finished = saves.season?.is_finished() == true
  if is_finished and not request.has_asked { return true }
  @waiting = Request { ..request, has_asked: true }
  state = if is_finished {
    "It's finished, and its best will be kept."
  } else {
    "It's on evening {at_stake.evening}, and only a finished season sets a best."
  }

  reason = " The address that you opened starts season {request.number}."
  await dialog.confirm(
    "Give up season {at_stake.number}?",
    detail: state + if request.is_by_address { reason } else { "" },
    accept: "Give it up",
    decline: "Keep it",
    is_destructive: true,
  )
}
