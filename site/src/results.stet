// How each evening of a finished season went, and how the season compares with the best.
import fields
import extra/data_table
import widgets/dialog
import ./focus
import ./saves
import ./season { Season }

pub data EveningRow { evening: Int, kept: Int, released: Int, points: Int }
pub EveningRow is fields.Fields

pub var is_open = false

pub fn open() { @is_open = true }
pub fn close() { @is_open = false }

fn put_away() {
  close()
  focus.go_to_next_move()
}

pub view Results(season: Season) {
  live scores = season.past + [season.tonight()]
  live rows = List.filled_by(@scores.size, i => {
    score = @scores[i]
    EveningRow {
      evening: i + 1,
      kept: score.kept,
      released: score.released,
      points: score.points(),
    }
  })

  live columns = [
    data_table.column("evening", "Evening", sortable: false, width: 72),
    data_table.column("kept", "Kept", sortable: false, width: 56),
    data_table.column("released", "Released", sortable: false, width: 80),
    data_table.column("points", "Points", sortable: false, width: 64),
  ]
  live table = data_table.table(@rows, row => "{row.evening}", @columns)

  <dialog.Dialog class="results" aria-label="The season's results" on.close={put_away()}>
    <header>
      <h2>"Season {season.number} is over"</h2>
      <button on.click={put_away()}>"Close"</button>
    </header>
    <p class="sums">
      <span>"Total " <b>{season.total().with_commas()}</b></span>
      if saves.bests.totals.get(season.number) is some(best) {
        <span>"Your best " <b>{best.with_commas()}</b></span>
      }
    </p>
    <data_table.Table table={@table} label="Evenings" class="fish-table" cards={false}/>
  </dialog.Dialog>
}
