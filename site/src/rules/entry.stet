// A series as it's typed or imported, which may be incomplete or wrong until it has been checked.
import time
import unicode
import ./series { BestOf, Series, Side }

pub data GameEntry {
  arena: Text = "",
  winner: Side? = none,
  blue_players: List<Text> = [],
  red_players: List<Text> = [],
}

pub data Entry {
  id: Text,
  day: time.Date?,
  starts_at: time.TimeOfDay?,
  blue: Text = "",
  red: Text = "",
  best_of: BestOf = :three,
  games: List<GameEntry> = [],
}

pub fn Entry.of(series: Series) -> Entry {
  games = series.games.map(game => GameEntry {
    arena: game.arena,
    winner: game.winner,
    blue_players: game.blue_players,
    red_players: game.red_players,
  })

  Entry {
    id: series.id,
    day: series.day,
    starts_at: series.starts_at,
    blue: series.blue,
    red: series.red,
    best_of: series.best_of,
    games,
  }
}

// These part the players in a file, as they do in the form, so they can't be in a player's name.
pub fn is_player_separator(letter: Char) -> Bool { letter is ';' | ',' | '\n' }

pub fn players_in(cell: Str) -> List<Text> {
  unicode.split_where(cell, letter => is_player_separator(letter)).map(name => "{name}")
}
