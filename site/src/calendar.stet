// The days of the week, each with the stars that its supper has earned.
import ./game
import ./progress { Throws, stars_for }
import ./saves
import ./week { Day }

pub view Calendar() {
  caught = Day.all.count(day => saves.progress.best(day) is not none)

  <section aria-label="The week">
    <header>
      <h2>"The week"</h2>
      <p>"{caught} of {Day.all.size} suppers caught"</p>
    </header>
    <div class="days">
      for day in Day.all { <DayButton day={day} best={saves.progress.best(day)}/> }
    </div>
  </section>
}

view DayButton(day: Day, best: Throws?) {
  outcome = best.map(throws => ", caught in {throws.with_noun("throw", "throws")}") else ""

  <button
    class="plain"
    aria-label="{day.label}{outcome}"
    aria-pressed={not game.is_in_season and day == game.day}
    on.click={game.choose_day(day)}
  >
    {day.label.first_bytes(3)}
    <span class="stars" class.earned={best is not none}>
      {best.map(throws => stars_for(throws)) else "☆☆☆"}
    </span>
  </button>
}
