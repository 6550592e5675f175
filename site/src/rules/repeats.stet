// When a viewer would hear a fact as a repeat. The ranking takes just those facts to be used,
// however the log has changed since the airing.
import ./airing { Airing }
import ./fact { Fact }
import ./logbook { Logbook }
import ./order { draws_on }
import ./outing { GameId, all_outings, ids_of }
import ./ranking { was_used }
import ./same_games { lists_its_games }
import ./scope { Scope }

// It's the same first meeting, or it counts the same games.
spec fn is_repeat(fact: Fact, aired: Fact) -> Bool {
  if fact.finding is :first or aired.finding is :first {
    return fact.finding == aired.finding and is_same_first(fact.scope, aired.scope)
  }

  every id: GameId { counts(fact, id) == counts(aired, id) }
}

spec fn is_same_first(scope: Scope, aired: Scope) -> Bool {
  if scope.subject is :player(player) and scope.conditions is [:facing(rival)] {
    return aired == scope
      or aired == Scope { ..scope, subject: :player(rival), conditions: [:facing(player)] }
  }

  aired == scope
}

spec fn counts(fact: Fact, id: GameId) -> Bool {
  any outing in fact.support() { outing.includes(id) }
}

// The search claims this of every fact that it offers.
pub spec fn is_drawn_from(fact: Fact, log: Logbook) -> Bool {
  draws_on(fact, log) and fact.support().is_empty() == (fact.finding is :first)
}

pub proof fn repeats_are_recognized(
  fact: Fact,
  log: Logbook,
  aired: Fact,
  log_then: Logbook,
  airing: Airing,
  airings: [Airing],
) {
  require is_drawn_from(fact, log) and is_drawn_from(aired, log_then)
  require airing.is_record_of(aired) and airings.has(airing)
  claim airing.was_about(fact.scope, ids_of(fact.support())) == is_repeat(fact, aired)
  claim if is_repeat(fact, aired) { was_used(fact, airings) }

  has_each_game_once(fact, log)
  has_each_game_once(aired, log_then)
  if every id: GameId { counts(fact, id) == counts(aired, id) } {
    pigeonhole(ids_of(fact.support()), id => id, airing.games)
    pigeonhole(airing.games, id => id, ids_of(fact.support()))
  }
}

// No streak sinks because its opposite was used, and one that's still true of the same games stays
// used.
pub proof fn only_what_was_said_sinks(
  fact: Fact,
  log: Logbook,
  aired: Fact,
  log_then: Logbook,
  airing: Airing,
) {
  require is_drawn_from(fact, log) and fact.is_true(all_outings(log))
  require is_drawn_from(aired, log_then) and airing.is_record_of(aired)
  require fact.scope.overall() == aired.scope.overall()
  claim if fact.finding is :streak(now, _) and aired.finding is :streak(then, _) {
    was_used(fact, [airing])
      == (now.is_winning == then.is_winning and is_repeat(fact, aired))
  }

  repeats_are_recognized(fact, log, aired, log_then, airing, [airing])
}

proof fn has_each_game_once(fact: Fact, log: Logbook) {
  require is_drawn_from(fact, log)

  spec ids = ids_of(fact.support())
  claim ids.all_distinct(id => id) and ids.is_empty() == (fact.finding is :first)
  claim every id: GameId { ids.has(id) == counts(fact, id) }

  lists_its_games(fact, log)
}
