// A short way for tests to write results.
import time
import unicode
import ./logbook { Logbook }
import ./matchup { Entrant, Matchup }
import ./outing { Outing }
import ./series { BestOf, Game, Series }

pub fn date(text: Str) -> time.Date { time.Date.parse(text) else panic("that isn't a date") }

// Reads a line such as "Owls Foxes bo3 W@Dune L@Reef:Ann,Al/Bo". W means that the first team won.
// A game is on Dune, and has no lineups, unless it says otherwise. In a name, _ stands for a space.
pub fn series_on(day: Int, line: Str) -> Series {
  words = line.words().list().map(word => word.replace("_", " "))
  Series {
    id: "s{day}",
    day: date("2026-01-01").plus_days(day - 1) else panic("that's too late"),
    starts_at: time.TimeOfDay.of(17, 0, 0) else panic("that's a time"),
    blue: words[0],
    red: words[1],
    best_of: BestOf.all.first_where(it => "bo{it.games}" == words[2]) else panic("no such format"),
    games: words[3..].map(word => read_game(word)),
  }
}

fn read_game(word: Str) -> Game {
  (outcome, lineups) = word.cut(':')
  (blue, red) = (lineups else "").cut('/')
  Game {
    arena: outcome.cut('@').1 else "Dune",
    winner: if outcome.starts_with("W") { :blue } else { :red },
    blue_players: names(blue),
    red_players: names(red else ""),
  }
}

fn names(text: Str) -> List<Text> {
  if text.is_empty() { [] } else { text.split(',').list().map(name => "{name}") }
}

// A series a day, from 1 January 2026. Their ids are s1, s2 and so on.
pub fn all_series(lines: [Str]) -> List<Series> {
  List.filled_by(lines.size, at => series_on(at + 1, lines[at]))
}

pub fn log_of(lines: [Str]) -> Logbook { Logbook(all_series(lines)) }

pub const csv_header =
  "date,time,blue_team,red_team,best_of,game,arena,winner,blue_players,red_players"

pub fn csv_file(rows: [Str]) -> Text { "{csv_header}\n{rows.join("\n")}\n" }

// Such as "s3.2 W" for a win in the second game of the third series, or "s3 L" for that series.
pub fn labels(outings: [Outing]) -> List<Text> {
  outings.map(outing => {
    game = if outing.part is :game(position) { ".{position + 1}" } else { "" }
    "{outing.series.id}{game} {if outing.is_won() { "W" } else { "L" }}"
  })
}

// The Owls meet the Foxes in a best-of-three, with every arena and both rosters in play.
pub fn owls_and_foxes(log: Logbook) -> Matchup {
  Matchup {
    blue: Entrant { team: "Owls", players: log.roster("Owls") },
    red: Entrant { team: "Foxes", players: log.roster("Foxes") },
    best_of: :three,
    arenas: log.arenas(),
  }
}

// A `gap` goes before each letter whose bit is set in `gaps`, and `capitals` works likewise.
pub data Style { gap: Gap, gaps: u16, capitals: u16 }

pub table Gap | text: Str {
  plain       | " "
  double      | "  "
  tab         | "\t"
  no_break    | "\u{a0}"
  ideographic | "\u{3000}"
  zero_width  | "\u{200b}"
  direction   | "\u{200e}"
  soft_hyphen | "\u{ad}"
  filler      | "\u{3164}"
  backspace   | "\u{8}"
}

pub fn Style.write(self, name: Str) -> Text {
  var text = "", bit = 0
  for letter in name.chars {
    if (@gaps >> bit) & 1 == 1 { text.add(@gap.text) }
    text.push_char(if (@capitals >> bit) & 1 == 1 { unicode.upper_char(letter) } else { letter })
    bit += 1
  }

  text
}
