// What must never happen on air, stated from the viewer's side and without the search's own terms.
import ../fact { Fact }
import ../logbook { Logbook }
import ../matchup { Entrant, Matchup }
import ../milestone { is_round }
import ../outing { Outing, all_outings, is_oldest_first }
import ../scope { Scope }

// A fact counts single games or whole series, as its scope says, and never some of each.
pub spec fn counts_one_unit(fact: Fact) -> Bool {
  every outing in fact.support() { (outing.part is :whole) == (fact.scope.unit == :series) }
}

// Nobody can find a result in the log, under a streak's own conditions, that went the other way in
// a later series than the one in which the streak began.
pub spec fn cannot_be_contradicted(fact: Fact, log: Logbook) -> Bool {
  :streak(streak, _) = fact.finding else return true
  every outing: Outing {
    if log.series.has(outing.series) and fact.scope.covers(outing) {
      outing.is_won() == streak.is_winning
        or every counted in streak.outings { outing.series.start() <= counted.series.start() }
    }
  }
}

// A fact about deciding games, or about what happened after game 1, would be just as true if no
// best-of-one had been logged. That goes for its count, its record and the result before it.
pub spec fn owes_nothing_to_best_of_ones(fact: Fact, log: Logbook) -> Bool {
  if looks_past_game_one(fact.scope) { fact.is_true(without_best_of_ones(all_outings(log))) }
}

spec fn looks_past_game_one(scope: Scope) -> Bool {
  scope.conditions.any(it => it is :in_decider | :after_winning_opener | :after_losing_opener)
}

spec fn without_best_of_ones(outings: [Outing]) -> [Outing] {
  outings.filter(outing => outing.series.best_of != :one)
}

// A round number of games played that someone in the match would reach if it went the distance.
pub spec fn could_be_reached(fact: Fact, matchup: Matchup, outings: [Outing]) -> Bool {
  :milestone(milestone) = fact.finding else return false
  milestone.tally == :appearances
    and is_round(milestone.target)
    and milestone.target <= milestone.outings.size + matchup.best_of.games
    and fact.is_true(outings)
    and (counts_games_of(fact.scope, matchup.blue, matchup.red)
      or counts_games_of(fact.scope, matchup.red, matchup.blue))
}

// The games of our team or of one of our players, either overall or against them.
spec fn counts_games_of(scope: Scope, us: Entrant, them: Entrant) -> Bool {
  scope.unit == :games
    and (scope.conditions.is_empty() or scope.conditions == [:against(them.team)])
    and match scope.subject {
      :team(name) => name == us.team
      :player(name) => us.players.has(name)
    }
}

pub proof fn true_facts_stand(fact: Fact, log: Logbook) {
  require fact.is_true(all_outings(log))
  claim cannot_be_contradicted(fact, log)
  claim owes_nothing_to_best_of_ones(fact, log)

  history_keeps_order(fact.scope, all_outings(log))
  history_skips_best_of_ones(fact.scope, all_outings(log))
}

proof fn history_skips_best_of_ones(scope: Scope, outings: [Outing]) {
  claim if looks_past_game_one(scope) {
    outings.filter(outing => scope.covers(outing))
      == without_best_of_ones(outings).filter(outing => scope.covers(outing))
  }

  if outings.size > 0 {
    history_skips_best_of_ones(scope, outings[..outings.size - 1])
  }
}

proof fn history_keeps_order(scope: Scope, outings: [Outing]) {
  require is_oldest_first(outings)
  claim is_oldest_first(outings.filter(outing => scope.covers(outing)))

  if outings.size > 0 { history_keeps_order(scope, outings[..outings.size - 1]) }
}
