// What it means for a series to be saved as it was typed.
import ../entry { Entry, GameEntry }
import ../series { Game, Series }
import ../spellings { key_of, tidy }

// Nothing has changed but how the names are spelled.
pub spec fn is_as_typed(series: Series, entry: Entry) -> Bool {
  series.id == entry.id
    and entry.day == series.day
    and entry.starts_at == series.starts_at
    and series.best_of == entry.best_of
    and is_name_for(series.blue, entry.blue)
    and is_name_for(series.red, entry.red)
    and series.games.size == entry.games.size
    and every at, game in series.games { is_game_for(game, entry.games[at]) }
}

pub spec fn is_game_for(game: Game, typed: GameEntry) -> Bool {
  typed.winner == game.winner
    and is_name_for(game.arena, typed.arena)
    and is_lineup_for(game.blue_players, typed.blue_players)
    and is_lineup_for(game.red_players, typed.red_players)
}

// It has someone in it, and just those who were typed, apart from a blank.
pub spec fn is_lineup_for(lineup: [Text], typed: [Text]) -> Bool {
  not lineup.is_empty() and has_just(lineup, typed)
}

pub spec fn has_just(lineup: [Text], typed: [Text]) -> Bool {
  (every player in lineup {
    any name in typed { is_name_for(player, name) }
  })
    and every name in typed {
      is_name_for("", name) or any player in lineup { is_name_for(player, name) }
    }
}

spec fn is_name_for(spelling: Text, typed: Text) -> Bool { key_of(spelling) == key_of(tidy(typed)) }
