// What the researcher has picked for the coming match. Whatever she hasn't picked comes from the
// log.
import json { Json }
import ./logbook { Logbook }
import ./matchup { Entrant, Matchup }
import ./series { BestOf, Series, Side }

pub data Setup { blue: Text = "", red: Text = "", best_of: BestOf = :three }
pub Setup is Json

// This is none only for an empty log. A team that's no longer in the log gives way to one from the
// latest series.
pub fn Setup.matchup(self, log: Logbook) -> Matchup? {
  claim if result is some(matchup) { matchup.blue.team != matchup.red.team }

  latest = try log.series.last()
  teams = log.teams()
  blue = if teams.has(@blue) { @blue } else { stand_in(latest, :blue, @red) }
  red = if teams.has(@red) and @red != blue { @red } else { stand_in(latest, :red, blue) }
  Matchup {
    blue: Entrant { team: blue, players: log.roster(blue) },
    red: Entrant { team: red, players: log.roster(red) },
    best_of: @best_of,
    arenas: log.arenas(),
  }
}

fn stand_in(latest: Series, side: Side, opponent: Str) -> Text {
  latest.team(if latest.team(side) == opponent { side.other() } else { side })
}

// Picking the team that's on the other side swaps the two.
pub fn Setup.pick(edit self, shown: Matchup, side: Side, team: Str) {
  (@blue, @red) = (shown.blue.team, shown.red.team)
  if team == shown.on(side.other()).team {
    (@blue, @red) = (shown.red.team, shown.blue.team)
  } else if side == :blue {
    @blue = team
  } else {
    @red = team
  }
}
