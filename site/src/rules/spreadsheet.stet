// The log as a CSV file with a row for each game, to back it up or to bring in old seasons.
import csv
import time
import unicode
import ./checker { Checker, Problem, vouches_for_one_more }
import ./entry { Entry, GameEntry, is_player_separator }
import ./former_names { FormerName, FormerNames }
import ./logbook { Logbook }
import ./series { BestOf, Series, Side }
import ./specs/admission { may_join }
import ./spellings { key_of }

data Row {
  date: time.Date,
  time: Text,
  blue_team: Text,
  red_team: Text,
  best_of: Int,
  game: Int,
  arena: Text,
  winner: Text,
  blue_players: Text,
  red_players: Text,
}

Row is csv.Csv

pub fn write(log: Logbook) -> Text {
  var out = csv.Writer.for_people(',')
  out.write_row(csv.column_names<Row>())
  for series in log.series {
    for at, game in series.games {
      out.write_row([
        "{series.day}",
        series.clock(),
        series.blue,
        series.red,
        "{series.best_of.games}",
        "{at + 1}",
        game.arena,
        series.team(game.winner),
        game.blue_players.join("; "),
        game.red_players.join("; "),
      ])
    }
  }

  // Without this mark, Excel garbles Korean names.
  "\u{feff}{out.take_text()}"
}

// Why a file was refused. `detail` is the CSV reader's own message.
pub type Unreadable = not_a_table(detail: Text) | flawed(Heading, Flaw)

// Enough of a series to find it in the file.
pub data Heading { blue: Text, red: Text, day: time.Date }

pub type Flaw =
  | bad_format
  | misnumbered
  | unknown_winner(game: Int)
  | refused(Problem)
  | retimed(in_file: Text, in_log: Text)

// The series that are new to the log, the number that it already had, and the former names in the
// file.
pub data Import { added: List<Series>, already_logged: Int, former_names: List<FormerName> = [] }

// A file is taken whole or not at all, since a series that was skipped could hide a loss. The new
// series' ids begin with `batch`.
pub fn read(
  text: Str,
  log: Logbook,
  today: time.Date,
  batch: Str,
  former: FormerNames = FormerNames([]),
) -> Import {
  claim if succeeds { may_join(result.added, log) }

  logged = Map.of(log.series, series => (signature(Entry.of(series.value)), series))
  var checker = Checker(log, today), added = List<Series>(), already_logged = 0
  var met = Set<FormerName>(), in_both = Set<Entry>(), new_times = Map<Entry, Text>()
  for at, rows in rows_by_series(text, former, edit met) {
    invariant checker.vouches_for(added, log)

    entry = entry_from(rows, "{batch}-{at}")
    signed = signature(entry)
    if logged.has(signed) {
      in_both.add(signed)
      already_logged += 1
    } else {
      spec before = checker
      series = checker.accept(entry) catch problem { fail about(rows[0], :refused(problem)) }
      proof vouches_for_one_more(before, checker, series, added, log)
      new_times[untimed(signed)] = series.clock()
      added.push(series)
    }
  }

  // A new series that differs from a logged one only in its time may be that one, from before the
  // time was corrected. It can't be if the file has both.
  for signed, series in logged {
    if not in_both.has(signed) and new_times.get(untimed(signed)) is some(new_time) {
      fail about_twin(series.value, new_time)
    }
  }

  Import { added, already_logged, former_names: met.into_list() }
}

fn rows_by_series(text: Str, former: FormerNames, edit met: Set<FormerName>) -> List<List<Row>> {
  options = csv.RecordOptions { trim_cells: true, unescape_formulas: true }

  // The lineups have separators of their own, which can mislead a guess from the rows.
  separator = csv.guess_separator(text.trim().cut('\n').0)
  rows = csv.decode<Row>(text, separator, options) catch e { fail Unreadable.not_a_table("{e}") }

  var groups = Map<(time.Date, Text, Text, Text), List<Row>>()
  for written in rows {
    row = under_current_names(written, former, edit met)
    groups.get_or_insert((row.date, row.time, key_of(row.blue_team), key_of(row.red_team)), [])
      .push(row)
  }

  groups.values().map(group => group.sorted_by(row => row.game))
}

fn under_current_names(row: Row, former: FormerNames, edit met: Set<FormerName>) -> Row {
  Row {
    ..row,
    blue_team: former.read(:team, row.blue_team, edit met),
    red_team: former.read(:team, row.red_team, edit met),
    winner: former.read(:team, row.winner, edit met),
    arena: former.read(:arena, row.arena, edit met),
    blue_players: names(row.blue_players)
      .map(name => former.read(:player, name, edit met))
      .join(";"),
    red_players: names(row.red_players).map(name => former.read(:player, name, edit met)).join(";"),
  }
}

fn entry_from(rows: [Row], id: Str) -> Entry {
  first = rows[0]
  best_of = BestOf.all.first_where(format => rows.all(row => row.best_of == format.games))
    else fail about(first, :bad_format)

  var games = List<GameEntry>()
  for at, row in rows {
    if row.game != at + 1 { fail about(row, :misnumbered) }

    games.push(game_from(row))
  }

  Entry {
    id,
    day: first.date,
    starts_at: read_time(first.time),
    blue: first.blue_team,
    red: first.red_team,
    best_of,
    games,
  }
}

// A spreadsheet may write 09:30 as 9:30:00. The log keeps only minutes, as its own files do.
fn read_time(cell: Str) -> time.TimeOfDay? {
  exact = try time.TimeOfDay.parse(if cell.find(':') == 1 { "0{cell}" } else { cell })
  time.TimeOfDay.of(exact.hour, exact.minute, 0)
}

fn game_from(row: Row) -> GameEntry {
  winner: Side = if key_of(row.winner) == key_of(row.blue_team) {
    :blue
  } else if key_of(row.winner) == key_of(row.red_team) {
    :red
  } else {
    fail about(row, :unknown_winner(row.game))
  }

  GameEntry {
    arena: row.arena,
    winner,
    blue_players: names(row.blue_players),
    red_players: names(row.red_players),
  }
}

fn names(cell: Str) -> List<Text> {
  unicode.split_where(cell, letter => is_player_separator(letter)).map(name => "{name}")
}

fn about(row: Row, flaw: Flaw) -> Unreadable {
  :flawed(Heading { blue: row.blue_team, red: row.red_team, day: row.date }, flaw)
}

fn about_twin(logged: Series, new_time: Str) -> Unreadable {
  heading = Heading { blue: logged.blue, red: logged.red, day: logged.day }
  :flawed(heading, :retimed(new_time, logged.clock()))
}

fn untimed(entry: Entry) -> Entry { Entry { ..entry, starts_at: none } }

// The entry without its id or its way of spelling, by which a series is known to be logged already.
fn signature(entry: Entry) -> Entry {
  games = entry.games.map(game => GameEntry {
    arena: key_of(game.arena),
    winner: game.winner,
    blue_players: lineup_keys(game.blue_players),
    red_players: lineup_keys(game.red_players),
  })

  Entry { ..entry, id: "", blue: key_of(entry.blue), red: key_of(entry.red), games }
}

// A player who's listed under two spellings is logged once, and a blank isn't logged. An older log
// may have several players as one name, which its own backup has to match.
fn lineup_keys(players: [Text]) -> List<Text> {
  keys = names(players.join(";")).map(name => key_of(name))
  Set.of(keys.filter(it => not it.is_empty())).into_list().sorted()
}
