// What a sweep of the coming match would make of a streak.
import ./fact { Fact }
import ./logbook { Logbook }
import ./matchup { Matchup }
import ./scope { Condition }
import ./series { Series, Side }

// `length` is the streak's, once the match has gone its way without a game going the other.
pub data Sweep { is_winning: Bool, is_one_game: Bool, length: Int }

// The fact is one that was found for this match.
pub fn sweep_of(fact: Fact, matchup: Matchup) -> Sweep? {
  claim if result is some(sweep) {
    fact.finding is :streak(streak, _)
      and sweep.is_winning == streak.is_winning
      and sweep.length > streak.outings.size
  }

  // Only an arena, a decider or how game 1 went can leave a streak without a number.
  claim if fact.finding is :streak(_, _) and result is none {
    any condition in fact.scope.conditions {
      condition is :on_arena(_) | :in_decider | :after_winning_opener | :after_losing_opener
    }
  }

  :streak(streak, _) = fact.finding else return none
  (scope, is_winning) = (fact.scope, streak.is_winning)
  if not scope.conditions.all(it => is_sure_to_be_met(it, is_winning, matchup)) { return none }

  counts_once = scope.unit == :series or scope.conditions.has(:in_opener)
  added = if counts_once { 1 } else { matchup.best_of.wins_needed }
  Sweep {
    is_winning,
    is_one_game: not matchup.best_of.is_long(),
    length: streak.outings.size + added,
  }
}

fn is_sure_to_be_met(condition: Condition, is_winning: Bool, matchup: Matchup) -> Bool {
  match condition {
    // The players that are picked are taken to play every game.
    :against(_) | :facing(_) | :alongside(_) | :best_of(_) | :in_opener => true
    // The desk doesn't say which game is on which arena, unless there's only one of each.
    :on_arena(arena) => not matchup.best_of.is_long() and matchup.arenas == [arena]
    :in_decider => false
    :after_winning_opener => is_winning
    :after_losing_opener => not is_winning
  }
}

// Whether both teams' latest series is an unfinished one with each other. Series that clash have no
// order, so any of them may be the latest.
pub fn may_be_under_way(matchup: Matchup, log: Logbook) -> Bool {
  claim result == any one in log.series {
    not one.is_finished() and every side: Side {
      one.has_team(matchup.on(side).team) and is_latest_for(matchup.on(side).team, one.value, log)
    }
  }

  (blue, red) = (matchup.blue.team, matchup.red.team)
  latest = log.series.last_where(one => one.has_team(blue) or one.has_team(red)) else return false
  log.series.any(one => {
    one.has_team(blue)
      and one.has_team(red)
      and one.start() == latest.start()
      and not one.is_finished()
  })
}

spec fn is_latest_for(team: Text, series: Series, log: Logbook) -> Bool {
  every other in log.series {
    if other.has_team(team) { other.start() <= series.start() }
  }
}
