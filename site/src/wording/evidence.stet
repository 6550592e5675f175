// The results behind a fact, and the reasons for its score, put into words.
import fields
import time
import ../rules/outing { Outing }
import ../rules/rarity { Reason }
import ../rules/series { Game, Series, Side }
import ./english

// One supporting game or series. `number` is its place in the count, from 1.
pub data Row {
  number: Int,
  day: time.Date,
  opponent: Text,
  result: Text,
  detail: Text,
  players: Text,
}

pub Row is fields.Fields

pub fn rows(outings: [Outing]) -> List<Row> {
  List.filled_by(outings.size, at => row(at + 1, outings[at]))
}

fn row(number: Int, outing: Outing) -> Row {
  (series, side) = (outing.series, outing.side)
  (detail, players) = match outing.game() {
    some(game) => (copy game.arena, lineups(game, side))
    none => (game_by_game(series.value, side), "")
  }

  Row {
    number,
    day: series.day,
    opponent: outing.opponent(),
    result: english.outcome(outing),
    detail,
    players,
  }
}

fn lineups(game: Game, side: Side) -> Text {
  "{game.players(side).join(", ")} vs {game.players(side.other()).join(", ")}"
}

fn game_by_game(series: Series, side: Side) -> Text {
  series.games.map(game => "{if game.winner == side { "W" } else { "L" }} {game.arena}").join(", ")
}

pub fn explain(reason: Reason) -> Text {
  match reason {
    :long_run(one_in, chance_each) => {
      percent = (100.0 * chance_each).to_fixed(0)
      "A run this long is about {odds(one_in)}, at their usual {percent}% chance each time"
    }
    :round_number(target) => "A round number, {target} in the making"
    :long_wait(games) => "It hasn't happened in their {games.with_noun("game", "games")}"
    :first_match => "The teams have never met"
    :record(true) => "The league's record is at stake"
    :record(false) => "Their own record is at stake"
    :narrowed(:against(_)) => "It's narrowed to this opponent"
    :narrowed(_) => "It's narrowed by one of many conditions"
    :one_player => "It's about one of many players"
  }
}

fn odds(one_in: F64) -> Text {
  if one_in >= 1e9 { return "1 in a billion or less" }
  "1 in {one_in.round().to_int_clamped(1, 1_000_000_000).with_commas()}"
}
