// One Throw of the Net: cast a weighted net from a pier, and catch the evening's supper.
import widgets/dialog
import ./board { Board }
import ./calendar { Calendar }
import ./census { Census }
import ./controls { Controls }
import ./game
import ./help { Help }
import ./keys
import ./request
import ./results { Results }
import ./revisit
import ./saves
import ./seasons { Seasons }
import ./sound { MuteButton }
import ./speaker { BrowserSpeaker, Speaker }
import ./stage { Stage }
import ./supper { Supper }

with Speaker = BrowserSpeaker {}

// No season is started without asking whether the very one that it's to replace may go.
claim before saves.begin(_, replaced) { request.may_replace(replaced) returned true }

// An address never starts the saved season again, however far that has got.
claim before saves.begin(number, replaced) {
  any request.may_replace(_, wanted) returned true {
    wanted.number == number and not (wanted.is_by_address and replaced?.number == number)
  }
}

view Page() {
  // On a phone the days are a long way down, out of sight of the cove or of the order.
  task show_new_day {
    restart on game.day, game.bookmark

    Window.scroll("html", 0, 0)
    Window.scroll("notes", 0, 0)
  }

  <main class="dark" on.keydown={keys.press(event)}>
    <header class="masthead">
      <h1>"One Throw of the Net"</h1>
      <MuteButton/>
      <Help/>
    </header>
    <Stage/>
    <Controls/>
    <aside id="notes">
      <Supper/>
      <Census/>
      <Calendar/>
      <Seasons/>
    </aside>
    if game.haul is some(haul) { <Board haul={haul}/> }
    if results.is_open and game.season is some(season) { <Results season={season}/> }
    <dialog.ConfirmDialog/>
  </main>
}
