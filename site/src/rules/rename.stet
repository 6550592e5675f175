// A new name for a team, a player or an arena, and what it makes of a series.
import json { Json }
import ./clashes { is_by_start }
import ./series { Game, NameKind, Series, Side }
import ./specs/joining { has_same_results, is_clear, is_renamed, joins_across, joins_within }

// `from` is the name that was picked, and all of `spellings` become `to`. For a merge, those
// include the spellings of the name that's kept. They always have `to` itself, which another tab
// may log at the same instant.
pub data Rename {
  key id: Text,
  number: Int,
  kind: NameKind,
  from: Text,
  to: Text,
  spellings: List<Text>,
  // Spellings of the new name that no result had, but an airing, a cue or a pick still did.
  displaced: List<Text> = [],
  // Whether only the sample league had `from`.
  was_made_up: Bool = false,
  // Whether `from` has been freed for a newcomer.
  is_forgotten: Bool = false,
} where @spellings.has(@to)

pub Rename is Json

pub fn Rename.takes(self, kind: NameKind, name: Text) -> Bool {
  kind == @kind and @spellings.has(name)
}

fn Rename.name_for(self, kind: NameKind, name: Text) -> Text {
  if @takes(kind, name) { @to } else { name }
}

// The same, for an airing, a cue or a pick. One that's left over from an earlier bearer of the new
// name gets the old name in exchange, so that it isn't taken to be about this one.
pub fn Rename.follow(self, kind: NameKind, name: Text) -> Text {
  if kind == @kind and @displaced.has(name) { @from } else { @name_for(kind, name) }
}

// Why two names can't have been one team's, or one player's.
pub type Obstacle = met(Series) | in_one_game(Series) | opposed(Series) | at_once(Series, Series)

// Whether it takes a name from each of these, and not just the same one from both.
fn Rename.joins(self, ours: [Text], theirs: [Text]) -> Bool {
  @spellings.any(a => ours.has(a) and @spellings.any(b => b != a and theirs.has(b)))
}

pub fn Rename.obstacle_in(self, series: Series) -> Obstacle? {
  claim (result is not none) == joins_within(self, series)

  if @kind == :team and @joins([series.blue], [series.red]) { return :met(series) }
  if @kind != :player { return none }
  for game in series.games {
    players = game.blue_players + game.red_players
    if @joins(players, players) { return :in_one_game(series) }
  }

  if @joins(lineups(series, :blue), lineups(series, :red)) { :opposed(series) } else { none }
}

fn lineups(series: Series, side: Side) -> List<Text> {
  series.games.flat_map(game => copy game.players(side))
}

fn Rename.touches(self, series: Series) -> Bool {
  @spellings.any(spelling => spelling != @to and series.has_name(@kind, spelling))
}

pub fn Rename.obstacle_among(self, all: [Frozen<Series>]) -> Obstacle? {
  proved require is_by_start(all)
  claim (result is none) == is_clear(self, all)

  for at, series in all {
    invariant every done in all[..at] { not joins_within(self, done.value) }

    if @touches(series.value) and @obstacle_in(series.value) is some(obstacle) { return obstacle }
  }

  for later, second in all {
    if @rival_of(second.value, all[..later]) is some(first) { return :at_once(first, second.value) }
  }

  none
}

// A series among these earlier ones that began at the same moment, with a name that it would join.
fn Rename.rival_of(self, second: Series, earlier: [Frozen<Series>]) -> Series? {
  proved require is_by_start(earlier) and every first in earlier { first.start() <= second.start() }
  claim (result is none) == every first in earlier { not joins_across(self, first.value, second) }

  if @kind == :arena { return none }
  for at, first in reverse earlier {
    invariant every done in earlier[at..] { not joins_across(self, done.value, second) }

    if first.start() < second.start() { break }
    if @joins(first.names(@kind), second.names(@kind)) { return first.value }
  }

  none
}

// A series that it has no business with stays as it is. So does one that would have refused it,
// which can only have been saved by a tab that hadn't heard, or brought back by Undo.
pub fn Rename.applied_to(self, series: Series) -> Series {
  claim never panics
  claim has_same_results(result, series)
  claim if not joins_within(self, series) { is_renamed(result, series, self) }

  if not @touches(series) or @obstacle_in(series) is not none { return series }
  Series {
    ..series,
    blue: @name_for(:team, series.blue),
    red: @name_for(:team, series.red),
    games: series.games.map(game => Game {
      ..game,
      arena: @name_for(:arena, game.arena),
      blue_players: game.blue_players.map(player => @name_for(:player, player)),
      red_players: game.red_players.map(player => @name_for(:player, player)),
    }),
  }
}
