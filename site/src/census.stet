// Every fish in the cove, as a mark under its status, and in full in a table.
import fields
import extra/data_table
import widgets/dialog
import ./game
import ./ledger { Status }
import ./picture/coats { coat_of }

pub data Row { number: Int, kind: Text, length: Int, status: Text }
pub Row is fields.Fields

pub view Census() {
  var is_listing = false

  <section class="census" aria-label="Every fish">
    <header>
      <h2>"All {game.ledger.entries.size} fish"</h2>
      <button class="link" on.click={@is_listing = true}>"See the list"</button>
    </header>
    for status in Status.all { <Tally status={status}/> }
  </section>
  if @is_listing { <FullList on.close={@is_listing = false}/> }
}

view Tally(status: Status) {
  live listed = game.ledger.listed_as(status)

  <div class="tally">
    <p>"{status.label} " <b>"{@listed.size}"</b></p>
    <div class="marks" aria-hidden="true">
      for fish in @listed {
        <i
          title="{fish.kind.label}, {fish.length} cm"
          style.width="{6 + fish.length / 3}px"
          style.background-color={coat_of(fish.kind).flank}
        ></i>
      }
    </div>
  </div>
}

view FullList(on.close) {
  live rows = game.ledger.entries
    .map(entry => Row {
      number: game.season?.stock.fish[entry.fish.id].number else (entry.fish.id + 1),
      kind: entry.fish.kind.label,
      length: entry.fish.length,
      status: entry.status.label,
    })
    .sorted_by(row => row.number)

  live columns = [
    data_table.column("number", "No.", width: 56),
    data_table.column("kind", "Kind", width: 88),
    data_table.column("length", "cm", width: 56),
    data_table.column("status", "Status", width: 96),
  ]
  live table = data_table.table(@rows, row => "{row.number}", @columns, is_paged: false)

  <dialog.Dialog aria-label="Every fish in the cove" on.close={on.close()}>
    <header class="list-title">
      <h2>"Every fish in the cove"</h2>
      <button on.click={on.close()}>"Close"</button>
    </header>
    <data_table.Table
      table={@table}
      label="Fish"
      class="fish-table"
      cards={false}
      style.max-height="60vh"
    />
  </dialog.Dialog>
}
