// Everything that has been said on air, and when.
import fields
import icons { Icon }
import locale
import extra/data_table { DataTable }
import ../app { Layout }
import ../state/on_air

data Row { id: Text, at: Moment, sentence: Text }
Row is fields.Fields

view OnAirScreen() at "/on-air" in Layout {
  live rows = on_air.airings.map(it => Row { id: it.id, at: it.at, sentence: it.sentence })
  live columns = [
    data_table.column("sentence", "What was said", cell_class: "wrap"),
    data_table.column("at", "When"),
    data_table.actions_column("Forget"),
  ]

  live table = data_table.table(@rows, row => row.id, @columns, default_sort: "-at")

  <title>"On air · Streaks for the Broadcast"</title>
  <header>
    <hgroup>
      <h1>"Used on air"</h1>
      <p>
        "These go to the bottom of the list. A streak that has grown since comes back, but lower."
      </p>
    </hgroup>
  </header>
  <DataTable
    table={@table}
    label="Facts used on air"
    empty="Nothing yet. Press “Mark used” beside a fact once the commentators have said it."
  >
    view cell(row, field) {
      match field {
        "at" => "{locale.date_time(row.at)}"
        "actions" => <button
          class="ghost icon"
          aria-label="Forget “{row.sentence}”"
          data-tip="Forget that it was used"
          on.click={on_air.forget(on_air.airings.filter(airing => airing.id == row.id))}
        >
          <Icon name={icons.undo_2}/>
        </button>
        else => "{row.sentence}"
      }
    }
  </DataTable>
}
