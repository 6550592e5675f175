// What's behind a fact: the results that it counts, and how its score adds up.
import extra/data_table
import ../rules/outing { Outing, Unit }
import ../rules/ranking { Ranked, retelling_cost }
import ../wording/english
import ../wording/evidence { explain, rows }

pub view Evidence(ranked: Ranked) {
  fact = ranked.fact

  <div class="evidence">
    if fact.finding is not :first {
      <Results
        label="Supporting {fact.scope.unit.name}"
        unit={fact.scope.unit}
        outings={fact.support()}
      />
    }
    if fact.finding is :streak(streak, some(record)) {
      is_runner_up = record.progress_of(streak) == :longest_in_league
      title = if is_runner_up { "The next longest" } else { "The record" }
      <Results
        label="{title}, by {record.holder.name()}"
        unit={fact.scope.unit}
        outings={record.outings}
      />
    }
    <Workings ranked={ranked}/>
  </div>
}

view Results(label: Text, unit: Unit, outings: List<Outing>) {
  var query = data_table.Query { page_size: 10 }
  live is_games = unit == :games
  live columns = [
    data_table.column("number", "#", cell_class: "card-top"),
    data_table.column("day", "Date", cell_class: "card-top"),
    data_table.column("opponent", "Opponent"),
    data_table.column("result", "Result"),
    data_table.column("detail", if @is_games { "Arena" } else { "Games" }, cell_class: "wrap"),
    data_table.column("players", "Players", hidden: not @is_games, cell_class: "wrap wide-only"),
  ]

  live table = data_table.table(
    rows(outings),
    row => "{row.number}",
    @columns,
    @query,
    default_sort: "-number",
    on.query: @query = value,
  )

  <h3>{label}</h3>
  <data_table.Table table={@table} label={label}>
    view cell(row, field) {
      if field == "day" { "{english.date(row.day)}" } else { "{@table.cell_text(row, field)}" }
    }
  </data_table.Table>
  if @table.page_count > 1 { <data_table.Footer table={@table}/> }
}

view Workings(ranked: Ranked) {
  <h3>"Why it scores {ranked.score}"</h3>
  <ul class="workings">
    for at, reason in ranked.reasons key at {
      <li><b>{signed(reason.points())}</b>" {explain(reason)}"</li>
    }
    for airing in ranked.earlier_uses {
      <li><b>{signed(-retelling_cost)}</b>" It aired before, as “{airing.sentence}”"</li>
    }
  </ul>
}

fn signed(points: Int) -> Text {
  if points < 0 { "−{-points}" } else { "+{points}" }
}
