// A series, and the games that it's made of. No value of these types can be an impossible result.
import json { Json }
import time

pub type Side = blue | red

pub fn Side.other(self) -> Side {
  if self == :blue { :red } else { :blue }
}

pub table BestOf | games: Int | wins_needed: Int {
  one            | 1          | 1
  three          | 3          | 2
  five           | 5          | 3
  seven          | 7          | 4
}

// A single game has no opener to recover from, and no decider to build up to.
pub fn BestOf.is_long(self) -> Bool { self != :one }

pub data Game { arena: Text, winner: Side, blue_players: List<Text>, red_players: List<Text> }
  where are_apart(@blue_players, @red_players), "a player can't be on both sides"

pub fn are_apart(blue_players: [Text], red_players: [Text]) -> Bool {
  blue_players.all(player => not red_players.has(player))
}

pub fn Game.players(self, side: Side) -> [Text] {
  if side == :blue { @blue_players } else { @red_players }
}

// A series may be logged while it's still being played. It has no winner until a side has won
// enough games.
pub data Series {
  key id: Text,
  day: time.Date,
  starts_at: time.TimeOfDay,
  blue: Text,
  red: Text,
  best_of: BestOf,
  games: List<Game>,
  // The number of the latest rename when it was saved.
  renames_seen: Int = 0,
} where @blue != @red and can_be_played(@games, @best_of), "isn't a possible series"

pub Series is Json

pub fn wins(games: [Game], side: Side) -> Int { games.count(game => game.winner == side) }

// Whether there's a game, and none was played after the series had been won.
pub fn can_be_played(games: [Game], best_of: BestOf) -> Bool {
  if games.is_empty() { return false }
  earlier = games[..games.size - 1]
  wins(earlier, :blue) < best_of.wins_needed and wins(earlier, :red) < best_of.wins_needed
}

pub fn Series.team(self, side: Side) -> Str {
  if side == :blue { @blue } else { @red }
}

pub fn Series.has_team(self, name: Str) -> Bool { @blue == name or @red == name }

pub fn Series.has_player(self, name: Str) -> Bool {
  @games.any(game => Side.all.any(side => game.players(side).any(player => player == name)))
}

pub type NameKind = team | player | arena

// The series has a name of this kind that's spelled just so.
pub spec fn Series.mentions(self, kind: NameKind, name: Text) -> Bool {
  if kind == :team {
    @has_team(name)
  } else {
    any game in @games { game.mentions(kind, name) }
  }
}

pub fn Series.has_name(self, kind: NameKind, name: Text) -> Bool {
  claim result == @mentions(kind, name)

  match kind {
    :team => @has_team(name)
    :player => @has_player(name)
    :arena => @games.any(game => game.arena == name)
  }
}

// A name once for each time that it's used.
pub fn Series.names(self, kind: NameKind) -> List<Text> {
  claim every name: Text { result.has(name) == @mentions(kind, name) }

  match kind {
    :team => [@blue, @red]
    :player => @games.flat_map(game => game.blue_players + game.red_players)
    :arena => @games.map(game => game.arena)
  }
}

pub spec fn Game.mentions(self, kind: NameKind, name: Text) -> Bool {
  match kind {
    :team => false
    :player => @blue_players.has(name) or @red_players.has(name)
    :arena => @arena == name
  }
}

pub fn Series.is_won_by(self, side: Side) -> Bool { wins(@games, side) >= @best_of.wins_needed }

pub fn Series.is_finished(self) -> Bool { @is_won_by(:blue) or @is_won_by(:red) }

// Whether the game at this position would give a long series to whichever side won it.
pub fn Series.is_decider(self, position: Size) -> Bool {
  @best_of.is_long() and position + 1 == @best_of.games
}

// Whether `side` won game 1 with the series still to play for, which it never is in a best-of-one.
pub fn Series.took_first_lead(self, side: Side) -> Bool {
  @best_of.is_long() and @games[0].winner == side
}

// The games won by `side` and then by the other, as in "2–1".
pub fn Series.score(self, side: Side) -> Text {
  "{wins(@games, side)}–{wins(@games, side.other())}"
}

pub fn Series.clock(self) -> Text {
  "{@starts_at.hour.zero_pad(2)}:{@starts_at.minute.zero_pad(2)}"
}

// When the series began, in milliseconds by the researcher's own clock.
pub fn Series.start(self) -> Int {
  Int(@day.day_number()) * 86_400_000 + @starts_at.ms_since_midnight()
}

pub proof fn has_one_winner_at_most(series: Series) {
  claim not (series.is_won_by(:blue) and series.is_won_by(:red))
}

// A deciding game is what a viewer takes it for: not the first, and either side wins the series by
// it.
pub proof fn deciders_are_match_point_for_both(series: Series, position: Size) {
  require position < series.games.size

  spec before = series.games[..position]
  claim series.is_decider(position)
    == (position > 0 and every side: Side { wins(before, side) + 1 == series.best_of.wins_needed })
}
