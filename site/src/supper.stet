// The note from the kitchen, which is ticked off as fish are kept.
import ./game
import ./portrait { Portrait }
import ./season { season_length }

pub view Supper() {
  <section class="supper" aria-label="The supper order">
    if game.season is some(season) {
      <p class="day">
        <span>"Season {season.number}, evening {season.evening()} of {season_length}"</span>
        <span>"Total {season.total().with_commas()}"</span>
      </p>
    } else {
      <p class="day">"{game.day.label}'s supper"</p>
    }
    <h2>{game.plan.dish}</h2>
    <ul>
      for line in game.ledger.order.lines {
        kept = game.ledger.kept_of(line.kind)
        <li class.filled={kept == line.count}>
          <Portrait kind={line.kind}/>
          <span>
            <b>{line.kind.counted(line.count)}</b> <small>"{line.min_length} cm or longer"</small>
          </span>
          <strong>"{kept} of {line.count}"</strong>
        </li>
      }
    </ul>
    <p class="hint">{game.plan.hint}</p>
  </section>
}
