// Everything that has been said on air, and when.
import fields
import icons { Icon }
import locale
import extra/data_table { DataTable }
import ../app { Layout }
import ../rules/lookup { Aliases }
import ../rules/scope { Scope }
import ../rules/series { NameKind }
import ../state/names
import ../state/on_air

// `aliases` is only for the search box.
data Row { id: Text, at: Moment, sentence: Text, aliases: Text }
Row is fields.Fields

// A sentence stays as it was said, so it may not have its current names.
fn also_found_by(scope: Scope, aliases: Aliases) -> Text {
  (scope.names() + NameKind.all.map(kind => aliases.of(kind, scope.names_of(kind)))).join(" ")
}

view OnAirScreen() at "/on-air" in Layout {
  var query = data_table.Query {}
  live aliases = Aliases(@query.search_words(), names.former, kind => on_air.names_of(kind))
  live rows = on_air.airings.map(it => Row {
    id: it.id,
    at: it.at,
    sentence: it.sentence,
    aliases: also_found_by(it.story.scope, @aliases),
  })

  live columns = [
    data_table.column("sentence", "What was said", cell_class: "wrap", also_shows: ["aliases"]),
    data_table.column("at", "When"),
    data_table.actions_column("Forget"),
  ]

  live table = data_table.table(
    @rows,
    row => row.id,
    @columns,
    @query,
    default_sort: "-at",
    on.query: @query = value,
  )

  <title>"On air · Streaks for the Broadcast"</title>
  <header>
    <hgroup>
      <h1>"Used on air"</h1>
      <p>
        "These go to the bottom of the list. A streak that has grown since comes back, but lower."
      </p>
    </hgroup>
  </header>
  <DataTable
    table={@table}
    label="Facts used on air"
    empty="Nothing yet. Press “Mark used” beside a fact once the commentators have said it."
  >
    view cell(row, field) {
      match field {
        "at" => "{locale.date_time(row.at)}"
        "actions" => <button
          class="ghost icon"
          aria-label="Forget “{row.sentence}”"
          data-tip="Forget that it was used"
          on.click={on_air.forget(on_air.airings.filter(airing => airing.id == row.id))}
        >
          <Icon name={icons.undo_2}/>
        </button>
        else => "{row.sentence}"
      }
    }
  </DataTable>
}
