// What must never happen on air, stated from the viewer's side and without the search's own terms.
import ../fact { Fact }
import ../logbook { Logbook }
import ../outing { Outing, all_outings }
import ../scope { Scope }

// A fact counts single games or whole series, as its scope says, and never some of each.
pub spec fn counts_one_unit(fact: Fact) -> Bool {
  every outing in fact.support() { (outing.part is :whole) == (fact.scope.unit == :series) }
}

// A fact about deciding games, or about what happened after game 1, would be just as true if no
// best-of-one had been logged. That goes for its count, its record and the result before it.
pub spec fn owes_nothing_to_best_of_ones(fact: Fact, log: Logbook) -> Bool {
  if looks_past_game_one(fact.scope) { fact.is_true(without_best_of_ones(all_outings(log))) }
}

spec fn looks_past_game_one(scope: Scope) -> Bool {
  scope.conditions.any(it => it is :in_decider | :after_winning_opener | :after_losing_opener)
}

spec fn without_best_of_ones(outings: [Outing]) -> [Outing] {
  outings.filter(outing => outing.series.best_of != :one)
}

pub proof fn true_facts_skip_best_of_ones(fact: Fact, log: Logbook) {
  require fact.is_true(all_outings(log))
  claim owes_nothing_to_best_of_ones(fact, log)

  history_skips_best_of_ones(fact.scope, all_outings(log))
}

proof fn history_skips_best_of_ones(scope: Scope, outings: [Outing]) {
  claim if looks_past_game_one(scope) {
    outings.filter(outing => scope.covers(outing))
      == without_best_of_ones(outings).filter(outing => scope.covers(outing))
  }

  if outings.size > 0 {
    history_skips_best_of_ones(scope, outings[..outings.size - 1])
  }
}
