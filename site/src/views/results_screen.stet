// The results log.
import fields
import icons { Icon }
import time
import extra/data_table { DataTable }
import ../app { Layout }
import ../rules/lookup { Aliases }
import ../rules/series { Series, Side }
import ../state/editor
import ../state/names
import ../state/results
import ../wording/english
import ./file_buttons { FileButtons, ImportProblem }
import ./former_names { FormerNameList }
import ./rename_form { RenameForm }

// `day`, `players` and `aliases` are only for the search box.
data Row {
  id: Text,
  start: Text,
  day: time.Date,
  blue: Text,
  red: Text,
  format: Text,
  arenas: Text,
  players: Text,
  aliases: Text,
}

Row is fields.Fields

fn row_for(series: Series, aliases: Aliases) -> Row {
  arenas = series.games.map(game => game.arena)
  players = series.games.flat_map(game => game.blue_players + game.red_players)
  Row {
    id: series.id,
    start: "{series.day} {series.clock()}",
    day: series.day,
    blue: series.blue,
    red: series.red,
    format: "Bo{series.best_of.games}",
    arenas: arenas.join(", "),
    players: players.join(", "),
    aliases: aliases.of(:team, [series.blue, series.red])
      + aliases.of(:arena, arenas)
      + aliases.of(:player, players),
  }
}

const columns: List<data_table.Column> = [
  data_table.column("start", "Date", also_shows: ["day", "aliases"]),
  data_table.column("blue", "Blue team"),
  data_table.column("score", "Score", has_data: false),
  data_table.column("red", "Red team"),
  data_table.column("format", "Format", filter: true),
  data_table.column("arenas", "Games", sortable: false, cell_class: "wrap", also_shows: [
    "players",
  ]),
  data_table.actions_column("Actions", width: 96),
]

view ResultsScreen() at "/results" in Layout {
  var import_problem: Text? = none
  var is_renaming = false
  var query = data_table.Query {}
  live aliases = Aliases(@query.search_words(), names.former, kind => results.names_of(kind))
  live rows = results.log.series.map(series => row_for(series.value, @aliases))
  live table = data_table.table(
    @rows,
    row => row.id,
    columns,
    @query,
    default_sort: "-start",
    on.query: @query = value,
  )

  <title>"Results · Streaks for the Broadcast"</title>
  <header>
    <hgroup>
      <h1>"Results"</h1>
      <p>
        "{@rows.size.with_commas()} series, {results.log.game_count().with_noun("game", "games")}"
      </p>
    </hgroup>
    <div class="row">
      <FileButtons problem={edit @import_problem}/>
      <button disabled={@rows.is_empty()} on.click={@is_renaming = true}>
        <Icon name={icons.text_cursor_input}/>"Rename or merge"
      </button>
      <button class="primary" on.click={editor.open_new()}>
        <Icon name={icons.plus}/>"Log a series"
      </button>
    </div>
  </header>
  <p class="muted">
    "The export holds only results. Importing it won't bring back airings, cue sheets or former names."
  </p>
  if @import_problem is some(message) { <ImportProblem message={message}/> }
  <DataTable table={@table} label="Results" empty="No results have been logged yet.">
    view cell(row, field) {
      if results.find(row.id) is some(series) { <Cell series={series} field={field}/> }
    }
  </DataTable>
  <FormerNameList/>
  if @is_renaming { <RenameForm on.close={@is_renaming = false}/> }
}

view Cell(series: Series, field: Text) {
  match field {
    "start" => <span class="when">
      "{english.date(series.day)} " <small>{series.clock()}</small>
    </span>
    "blue" => <Team series={series} side={:blue}/>
    "red" => <Team series={series} side={:red}/>
    "score" => <span>
      <b>{series.score(:blue)}</b>
      if not series.is_finished() { " " <span class="badge warning">"Unfinished"</span> }
    </span>
    "format" => "Bo{series.best_of.games}"
    "arenas" => <span class="games">
      for at, game in series.games key at {
        <span
          class="game"
          data-side={game.winner.name}
          data-tip="Won by {series.team(game.winner)}"
        >
          {game.arena}
        </span>
      }
    </span>
    else => <Actions series={series}/>
  }
}

view Team(series: Series, side: Side) {
  <span class.winner={series.is_won_by(side)}>{series.team(side)}</span>
}

view Actions(series: Series) {
  name = "{series.blue} vs {series.red}, {english.date(series.day)} {series.clock()}"

  <span class="buttons">
    <button
      class="ghost icon small"
      aria-label="Edit {name}"
      data-tip="Edit"
      on.click={editor.open_existing(series)}
    >
      <Icon name={icons.pencil}/>
    </button>
    <button
      class="ghost icon small"
      aria-label="Delete {name}"
      data-tip="Delete"
      on.click={results.delete(series)}
    >
      <Icon name={icons.trash_2}/>
    </button>
  </span>
}
