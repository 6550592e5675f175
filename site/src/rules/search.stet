// Searches the log for all that there is to say before a match.
import ./fact { Fact, facts_under }
import ./firsts { first_meetings }
import ./harms {
  cannot_be_contradicted, could_be_reached, counts_one_unit, owes_nothing_to_best_of_ones,
  true_facts_stand,
}
import ./logbook { Logbook }
import ./matchup { Matchup }
import ./order {
  counts_in_order, draws_on, skips_nothing, support_is_in_order, true_facts_keep_order,
}
import ./outing { Outing, all_outings }
import ./record_book { has_the_right_record }
import ./same_games { no_twins_means_no_repeats, tells_no_games_twice }
import ./scope { narrowing_loses_nothing }
import ./simplest { complexity, has_no_twins, rest_on_same_games, simplest }

pub fn search(log: Logbook, matchup: Matchup) -> List<Fact> {
  claim every fact in result { fact.is_true(all_outings(log)) }
  claim has_no_twins(result) and tells_no_games_twice(result, log)
  claim every fact in result { counts_one_unit(fact) }
  claim every fact in result { cannot_be_contradicted(fact, log) }
  claim every fact in result { counts_in_order(fact, log) and skips_nothing(fact, log) }
  claim every fact in result { has_the_right_record(fact, all_outings(log)) }
  claim every fact in result { owes_nothing_to_best_of_ones(fact, log) }

  // No milestone of games played is missed, unless a fact at least as simple is on the same games.
  claim every due: Fact {
    if could_be_reached(due, matchup, all_outings(log)) {
      any fact in result {
        rest_on_same_games(fact, due) and complexity(fact) <= complexity(due)
      }
    }
  }

  outings = all_outings(log)
  facts = simplest(candidates(outings, matchup)) + first_meetings(matchup, outings)
  prove every fact in facts {
    cannot_be_contradicted(fact, log) and owes_nothing_to_best_of_ones(fact, log)
  } by {
    true_facts_stand(fact, log)
  }

  prove every fact in facts { counts_in_order(fact, log) and skips_nothing(fact, log) } by {
    true_facts_keep_order(fact, log)
  }

  prove every fact in facts { draws_on(fact, log) } by { support_is_in_order(fact, log) }
  proof no_twins_means_no_repeats(facts, log)
  facts
}

fn candidates(outings: [Outing], matchup: Matchup) -> List<Fact> {
  claim every fact in result {
    fact.is_true(outings) and has_the_right_record(fact, outings)
  }

  claim every due: Fact {
    if could_be_reached(due, matchup, outings) { result.has(due) }
  }

  scopes = matchup.scopes()
  var facts = List<Fact>()
  overalls = scopes.filter(scope => scope.conditions.is_empty())
  for done, overall in overalls {
    invariant every due: Fact {
      if could_be_reached(due, matchup, outings) and overalls[..done].has(due.scope.overall()) {
        facts.has(due)
      }
    }

    own = overall.history(outings)
    for at, scope in scopes {
      invariant every due: Fact {
        if could_be_reached(due, matchup, outings)
            and (overalls[..done].has(due.scope.overall())
              or (due.scope.overall() == overall and scopes[..at].has(due.scope))) {
          facts.has(due)
        }
      }

      if scope.overall() != overall { continue }
      proof narrowing_loses_nothing(scope, outings)
      facts.append(
        facts_under(
          scope,
          scope.history(own),
          outings,
          tally => matchup.milestone_reach(scope, tally),
        )
      )
    }
  }

  facts
}
