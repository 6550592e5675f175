// What the form fills in by itself, to save typing between games.
import time
import ./entry { Entry, GameEntry }
import ./former_names { FormerNames }
import ./logbook { Logbook }
import ./matchup { Matchup }
import ./series { Series, Side }
import ./spellings { key_of }

// Who played the team's latest game, or nobody if it's a new team.
fn last_lineup(log: Logbook, team: Str) -> List<Text> {
  names = log.teams().filter(known => key_of(known) == key_of(team))
  series = log.series.last_where(it => names.has(it.blue) or names.has(it.red)) else return []
  series.games[series.games.size - 1].players(if names.has(series.blue) { :blue } else { :red })
}

// Each lineup follows the team, unless it has been changed by hand. Those of a series that's
// already in the log are history, and stay as they are.
pub fn set_team(
  edit entry: Entry,
  side: Side,
  team: Str,
  log: Logbook,
  former: FormerNames = FormerNames([]),
) {
  edit name = if side == :blue { entry.blue } else { entry.red }
  suggested = last_lineup(log, former.current(:team, name))
  next = last_lineup(log, former.current(:team, team))
  name = team
  if log.series.any(series => series.id == entry.id) { return }
  for edit game in entry.games {
    edit lineup = if side == :blue { game.blue_players } else { game.red_players }
    if lineup.is_empty() or lineup == suggested { lineup = copy next }
  }
}

pub fn wins_so_far(entry: Entry, side: Side) -> Int {
  entry.games.count(game => game.winner == side)
}

pub fn needs_another_game(entry: Entry) -> Bool {
  entry.games.size < entry.best_of.games
    and Side.all.all(side => wins_so_far(entry, side) < entry.best_of.wins_needed)
}

// The next game starts with the same players as the last.
pub fn add_game(edit entry: Entry) {
  last = entry.games.last() else GameEntry {}
  entry.games.push(GameEntry { blue_players: last.blue_players, red_players: last.red_players })
}

// The series that these teams are in the middle of. It may have run past midnight.
pub fn in_progress(log: Logbook, matchup: Matchup, today: time.Date) -> Series? {
  teams = [matchup.blue.team, matchup.red.team]
  latest = try log.series.last_where(series => teams.has(series.blue) and teams.has(series.red))
  if latest.is_finished() or time.days_between(latest.day, today) > 1 { none } else { latest.value }
}
