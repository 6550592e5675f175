// The log as a CSV file with a row for each game, to back it up or to bring in old seasons.
import csv
import time
import ./checker { Checker, Problem, vouches_for_one_more }
import ./entry { Entry, GameEntry, players_in }
import ./former_names { FormerName, FormerNames }
import ./logbook { Logbook }
import ./overlap { Overlap, Retimed }
import ./series { BestOf, Series, Side }
import ./specs/admission { may_join }
import ./spellings { key_of }

data Row {
  date: time.Date,
  time: Text,
  blue_team: Text,
  red_team: Text,
  best_of: Int,
  game: Int,
  arena: Text,
  winner: Text,
  blue_players: Text,
  red_players: Text,
}

Row is csv.Csv

pub fn write(log: Logbook) -> Text {
  var out = csv.Writer.for_people(',')
  out.write_row(csv.column_names<Row>())
  for series in log.series {
    for at, game in series.games {
      out.write_row([
        "{series.day}",
        series.clock(),
        series.blue,
        series.red,
        "{series.best_of.games}",
        "{at + 1}",
        game.arena,
        series.team(game.winner),
        game.blue_players.join("; "),
        game.red_players.join("; "),
      ])
    }
  }

  // Without this mark, Excel garbles Korean names.
  "\u{feff}{out.take_text()}"
}

// Why a file was refused. `detail` is the CSV reader's own message.
pub type Unreadable = not_a_table(detail: Text) | flawed(Heading, Flaw)

// Enough of a series to find it in the file.
pub data Heading { blue: Text, red: Text, day: time.Date }

pub type Flaw =
  | bad_format
  | misnumbered
  | unknown_winner(game: Int)
  | refused(Problem)
  | retimed(in_file: Text, in_log: Text)

// The series that are new to the log, the number that it already had, and the former names in the
// file.
pub data Import { added: List<Series>, already_logged: Int, former_names: List<FormerName> = [] }

// A file is taken whole or not at all, since a series that was skipped could hide a loss. The new
// series' ids begin with `batch`.
pub fn read(
  text: Str,
  log: Logbook,
  today: time.Date,
  batch: Str,
  former: FormerNames = FormerNames([]),
) -> Import {
  claim if succeeds { may_join(result.added, log) }

  (all_filed, former_names) = games_by_series(text, former)
  var overlap = Overlap(log), checker = Checker(log, today), added = List<Series>()
  for at, games in all_filed {
    invariant checker.vouches_for(added, log)

    entry = entry_from(games, "{batch}-{at}")
    is_new = overlap.note(entry)
    if not is_new { continue }

    spec before = checker
    series = checker.accept(entry) catch problem { fail about(games[0], :refused(problem)) }
    proof vouches_for_one_more(before, checker, series, added, log)
    added.push(series)
  }

  if overlap.first_retimed() is some(retimed) { fail about_retimed(retimed) }
  Import { added, already_logged: all_filed.size - added.size, former_names }
}

// A row once it has been read, under current names. Its game has no winner if neither team is.
data FiledGame { series: Heading, time: Text, best_of: Int, number: Int, game: GameEntry }

// Each series' games in the order of their numbers, and the former names that the file has.
fn games_by_series(text: Str, former: FormerNames) -> (List<List<FiledGame>>, List<FormerName>) {
  var groups = Map<(time.Date, Text, Text, Text), List<FiledGame>>(), met = Set<FormerName>()
  for row in rows_in(text) {
    filed = read_row(row, former, edit met)
    (blue, red) = (key_of(filed.series.blue), key_of(filed.series.red))
    groups.get_or_insert((row.date, row.time, blue, red), []).push(filed)
  }

  for _, edit games in groups { games.sort_by(filed => filed.number) }
  (groups.values(), met.into_list())
}

fn rows_in(text: Str) -> List<Row> {
  options = csv.RecordOptions { trim_cells: true, unescape_formulas: true }

  // The lineups have separators of their own, which can mislead a guess from the rows.
  separator = csv.guess_separator(text.trim().cut('\n').0)
  csv.decode<Row>(text, separator, options) catch e { fail Unreadable.not_a_table("{e}") }
}

// The teams' current names are needed first, to tell who won and which series the row is of.
fn read_row(row: Row, former: FormerNames, edit met: Set<FormerName>) -> FiledGame {
  blue = former.read(:team, row.blue_team, edit met)
  red = former.read(:team, row.red_team, edit met)
  var game = GameEntry {
    arena: row.arena,
    winner: side_named(former.read(:team, row.winner, edit met), blue, red),
    blue_players: players_in(row.blue_players),
    red_players: players_in(row.red_players),
  }

  former.read_game(edit game, edit met)
  series = Heading { blue, red, day: row.date }
  FiledGame { series, time: row.time, best_of: row.best_of, number: row.game, game }
}

fn side_named(team: Str, blue: Str, red: Str) -> Side? {
  sought = key_of(team)
  Side.all.first_where(side => key_of(if side == :blue { blue } else { red }) == sought)
}

fn entry_from(games: [FiledGame], id: Str) -> Entry {
  first = games[0]
  best_of = BestOf.all.first_where(format => games.all(filed => filed.best_of == format.games))
    else fail about(first, :bad_format)

  for at, filed in games {
    if filed.number != at + 1 { fail about(filed, :misnumbered) }
    if filed.game.winner is none { fail about(filed, :unknown_winner(filed.number)) }
  }

  Entry {
    id,
    day: first.series.day,
    starts_at: read_time(first.time),
    blue: first.series.blue,
    red: first.series.red,
    best_of,
    games: games.map(filed => filed.game),
  }
}

// A spreadsheet may write 09:30 as 9:30:00. The log keeps only minutes, as its own files do.
fn read_time(cell: Str) -> time.TimeOfDay? {
  exact = try time.TimeOfDay.parse(if cell.find(':') == 1 { "0{cell}" } else { cell })
  time.TimeOfDay.of(exact.hour, exact.minute, 0)
}

fn about(filed: FiledGame, flaw: Flaw) -> Unreadable { :flawed(filed.series, flaw) }

fn about_retimed(retimed: Retimed) -> Unreadable {
  logged = retimed.in_log
  heading = Heading { blue: logged.blue, red: logged.red, day: logged.day }
  :flawed(heading, :retimed(retimed.in_file.clock(), logged.clock()))
}
