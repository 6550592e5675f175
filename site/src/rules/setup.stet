// What the researcher has picked for the coming match. Whatever she hasn't picked comes from the
// log.
import json { Json }
import ./logbook { Logbook }
import ./matchup { Entrant, Matchup }
import ./rename { Rename }
import ./series { BestOf, NameKind, Series, Side }

pub data Setup {
  blue: Text = "",
  red: Text = "",
  best_of: BestOf = :three,
  // By team, so that a lineup follows its team when the sides are swapped.
  lineups: Map<Text, List<Text>> = Map(),
  arenas: List<Text>? = none,
  renames_seen: Int = 0,
}

pub Setup is Json

// This is none only for an empty log.
pub fn Setup.matchup(self, log: Logbook) -> Matchup? {
  claim if result is some(matchup) { matchup.blue.team != matchup.red.team }

  (blue, red) = try @teams(log)
  Matchup {
    blue: @entrant(blue, red, log),
    red: @entrant(red, blue, log),
    best_of: @best_of,
    arenas: still_in(log.arenas(), @arenas else log.arenas()),
  }
}

// The blue team and the red. One that hasn't been picked, or is no longer in the log, gives way to
// one from the latest series.
fn Setup.teams(self, log: Logbook) -> (Text, Text)? {
  latest = try log.series.last()
  teams = log.teams()
  blue = if teams.has(@blue) { @blue } else { team_from(latest, :blue, @red) }
  red = if teams.has(@red) and @red != blue { @red } else { team_from(latest, :red, blue) }
  (blue, red)
}

// The teams that are on the desk count as picked from now on.
pub fn Setup.keep_teams(edit self, log: Logbook) {
  if @teams(log) is some(teams) { (@blue, @red) = teams }
}

// Whatever then becomes of the log, a team that was kept is on its side for as long as it's logged.
pub proof fn kept_teams_stay(setup: Setup, log: Logbook, later: Logbook, side: Side) {
  claim if setup.matchup(log) is some(shown) and later.mentions(:team, shown.on(side).team) {
    kept(setup, log).matchup(later) is some(now) and now.on(side).team == shown.on(side).team
  }
}

spec fn kept(setup: Setup, log: Logbook) -> Setup {
  var after = setup
  after.keep_teams(log)
  after
}

fn Setup.entrant(self, team: Str, opponent: Str, log: Logbook) -> Entrant {
  if @lineups.get(team) is some(picked) {
    return Entrant { team, players: still_in(log.players(), picked) }
  }

  taken = @lineups.get(opponent) else []
  Entrant { team, players: log.roster(team).filter(player => not taken.has(player)) }
}

// The picked names that the log still has, in the log's own order.
fn still_in(known: [Text], picked: [Text]) -> List<Text> { known.filter(name => picked.has(name)) }

// That side's team in the series, unless it's the opponent, and then the other.
fn team_from(latest: Series, side: Side, opponent: Str) -> Text {
  latest.team(if latest.team(side) == opponent { side.other() } else { side })
}

// The team that's on the other side can't be picked.
pub fn Setup.pick(edit self, shown: Matchup, side: Side, team: Str) {
  // Whichever team is picked for one side, the other keeps its team and that team's players.
  spec opponent = shown.on(side.other()).team
  claim (if side == :blue { @red } else { @blue }) == opponent
  claim @lineups.get(opponent) == (old @lineups).get(opponent)

  (@blue, @red) = (shown.blue.team, shown.red.team)
  if team == shown.on(side.other()).team { return }
  if side == :blue { @blue = team } else { @red = team }

  // A lineup is for one match, and would be out of date by the team's next.
  playing = [copy @blue, copy @red]
  @lineups.retain((name, _) => playing.has(name))
}

pub fn Setup.swap_sides(edit self) { (@blue, @red) = (copy @red, copy @blue) }

// A player who's picked for one team leaves the other.
pub fn Setup.set_lineup(edit self, team: Str, players: [Text]) {
  for _, edit lineup in @lineups { lineup.retain(player => not players.has(player)) }
  @lineups[team] = players
}

pub fn Setup.has_own_picks(self) -> Bool { not @lineups.is_empty() or @arenas is not none }

pub fn Setup.clear_own_picks(edit self) { (@lineups, @arenas) = (Map(), none) }

// Drops the picked players and arenas that this log doesn't have. A box that's left with none
// follows the log again.
pub fn Setup.narrow_to(edit self, log: Logbook) {
  players = log.players()
  for _, edit lineup in @lineups { lineup.retain(player => players.has(player)) }
  @lineups.retain((_, lineup) => not lineup.is_empty())

  arenas = still_in(log.arenas(), @arenas else [])
  @arenas = if arenas.is_empty() { none } else { arenas }
}

pub fn Setup.names_of(self, kind: NameKind) -> List<Text> {
  match kind {
    :team => [@blue, @red] + @lineups.keys()
    :player => @lineups.values().flat_map(lineup => lineup)
    :arena => @arenas else []
  }
}

// Merged teams pool their lineups. A merged player stays on the side that the kept name was picked
// for.
pub fn Setup.renamed(self, rename: Rename) -> Setup {
  var setup = Setup {
    ..self,
    blue: rename.follow(:team, @blue),
    red: rename.follow(:team, @red),
    lineups: Map(),
    arenas: @arenas.map(picked => followed(rename, :arena, picked)),
    renames_seen: rename.number,
  }

  for team in @lineups.keys().sorted_by(it => @lineups[it].has(rename.to)) {
    name = rename.follow(:team, team)
    pooled = (setup.lineups.get(name) else []) + followed(rename, :player, @lineups[team])
    setup.set_lineup(name, pooled)
  }

  setup
}

fn followed(rename: Rename, kind: NameKind, picked: [Text]) -> List<Text> {
  Set.of(picked.map(name => rename.follow(kind, name))).into_list()
}
