// Searches the log for all that there is to say before a match.
import ./fact { Fact, facts_under }
import ./firsts { first_meetings }
import ./logbook { Logbook }
import ./matchup { Matchup }
import ./outing { Outing, all_outings }
import ./scope { Scope, narrowing_loses_nothing }
import ./simplest { complexity, has_no_twins, rest_on_same_games, simplest }
import ./specs/agenda { is_notable, is_raised_by, is_told, is_worth_telling, turned }
import ./specs/harms { counts_one_unit, owes_nothing_to_best_of_ones, true_facts_skip_best_of_ones }
import ./specs/order {
  counts_in_order, draws_on, skips_nothing, support_is_in_order, true_facts_keep_order,
}
import ./specs/record_book { has_the_right_record }
import ./specs/repeats { is_drawn_from }
import ./specs/same_games {
  ids_tell_the_same_games, no_twins_means_no_repeats, tells_no_games_twice,
}

// The claims are grouped under the rules that they carry, as README.md's table has them.
pub fn search(log: Logbook, matchup: Matchup) -> List<Fact> {
  // Every streak is unbroken under exactly its conditions, and milestones and firsts are true.
  claim every fact in result { fact.is_true(all_outings(log)) }
  claim every fact in result { counts_in_order(fact, log) and skips_nothing(fact, log) }

  // A streak quotes the right record, just when one is at stake.
  claim every fact in result { has_the_right_record(fact, all_outings(log)) }

  // A best-of-one never lengthens or breaks a count that looks past game 1.
  claim every fact in result { owes_nothing_to_best_of_ones(fact, log) }

  // Games and whole series are never mixed in one count.
  claim every fact in result { counts_one_unit(fact) }

  // No two facts rest on the same games, by their ids or by the log itself.
  claim has_no_twins(result) and tells_no_games_twice(result, log)

  // Each streak and milestone that's worth telling is told, or else a twin that's at least as
  // simple. No other is.
  claim every due: Fact {
    if due.is_true(all_outings(log)) and is_worth_telling(due, matchup) {
      is_told(due, result, log)
    }
  }

  claim every fact in result { fact.finding is :first or is_worth_telling(fact, matchup) }

  // This is no rule by itself. The proofs about used facts, in specs/repeats.stet, start from it.
  claim every fact in result { is_drawn_from(fact, log) }

  outings = all_outings(log)
  facts = simplest(candidates(outings, matchup)) + first_meetings(matchup, outings)
  prove every fact in facts { owes_nothing_to_best_of_ones(fact, log) } by {
    true_facts_skip_best_of_ones(fact, log)
  }

  prove every fact in facts { counts_in_order(fact, log) and skips_nothing(fact, log) } by {
    true_facts_keep_order(fact, log)
  }

  prove every fact in facts { draws_on(fact, log) } by { support_is_in_order(fact, log) }
  proof no_twins_means_no_repeats(facts, log)

  // A candidate says as much as each fact that's due, and it or a simpler twin was kept.
  prove every due: Fact {
    if due.is_true(outings) and is_worth_telling(due, matchup) { is_told(due, facts, log) }
  } by {
    support_is_in_order(due, log)
    prove any fact in facts { is_twin_as_simple(fact, due) }
    twin_tells_it(due, facts, log)
  }

  facts
}

// The fact is on the same games as the one that's due, and is at least as simple.
spec fn is_twin_as_simple(fact: Fact, due: Fact) -> Bool {
  fact.finding is not :first
    and rest_on_same_games(fact, due)
    and complexity(fact) <= complexity(due)
}

proof fn twin_tells_it(due: Fact, facts: [Fact], log: Logbook) {
  require draws_on(due, log) and every fact in facts { draws_on(fact, log) }
  require any fact in facts { is_twin_as_simple(fact, due) }
  claim is_told(due, facts, log)

  if facts.first_where(fact => is_twin_as_simple(fact, due)) is some(fact) {
    ids_tell_the_same_games(fact, due, log)
  }
}

// The fact counts the same results as the one that's due, and is just as simple.
spec fn says_as_much(fact: Fact, due: Fact) -> Bool {
  fact.support() == due.support() and complexity(fact) == complexity(due)
}

spec fn answers(facts: [Fact], scope: Scope, outings: [Outing], matchup: Matchup) -> Bool {
  every due: Fact {
    if (due.scope == scope or turned(due.scope) == scope)
        and due.is_true(outings)
        and is_notable(due, matchup.best_of) {
      any fact in facts { says_as_much(fact, due) }
    }
  }
}

spec fn is_sound(fact: Fact, outings: [Outing], matchup: Matchup) -> Bool {
  opaque

  fact.is_true(outings) and has_the_right_record(fact, outings) and is_worth_telling(fact, matchup)
}

fn candidates(outings: [Outing], matchup: Matchup) -> List<Fact> {
  claim every fact in result { is_sound(fact, outings, matchup) }
  claim every due: Fact {
    if due.is_true(outings) and is_worth_telling(due, matchup) {
      any fact in result { says_as_much(fact, due) }
    }
  }

  scopes = matchup.scopes()
  prove every scope in scopes { is_raised_by(scope, matchup) and scopes.has(scope.overall()) }

  var facts = List<Fact>()
  overalls = scopes.filter(scope => scope.conditions.is_empty())
  for done, overall in overalls {
    own = overall.history(outings)
    for at, scope in scopes {
      invariant every other in scopes {
        if overalls[..done].has(other.overall()) { answers(facts, other, outings, matchup) }
      }

      invariant every other in scopes[..at] {
        if other.overall() == overall { answers(facts, other, outings, matchup) }
      }

      if scope.overall() != overall { continue }
      proof narrowing_loses_nothing(scope, outings)
      facts.append(notable_under(scope, scope.history(own), outings, matchup))
    }
  }

  prove every scope in scopes { answers(facts, scope, outings, matchup) }
  facts
}

fn notable_under(
  scope: Scope,
  history: [Outing],
  outings: [Outing],
  matchup: Matchup,
) -> List<Fact> {
  proved require history == outings.filter(outing => scope.covers(outing))
  proved require is_raised_by(scope, matchup)
  claim every fact in result { is_sound(fact, outings, matchup) }
  claim answers(result, scope, outings, matchup)

  prove every other: Scope {
    if turned(other) == scope { outings.filter(outing => other.covers(outing)) == history }
  } by {
    filter_same(outings, outing => other.covers(outing), outing => scope.covers(outing))
  }

  facts_under(scope, history, outings, tally => matchup.milestone_reach(scope, tally))
}
