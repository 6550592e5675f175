// When a viewer would hear a fact as a repeat. The ranking takes just those facts to be used,
// unless a correction has since overturned what was said.
import ../airing { Airing }
import ../contradiction { stands }
import ../fact { Fact }
import ../logbook { Logbook }
import ../outing { GameId, Outing, all_outings, ids_of }
import ../ranking { was_used }
import ../scope { Scope, Subject }
import ./order { draws_on }
import ./same_games { lists_its_games }

// It's the same first meeting, or it counts the same games.
spec fn is_repeat(fact: Fact, aired: Fact) -> Bool {
  if fact.finding is :first or aired.finding is :first {
    return fact.finding == aired.finding and is_same_first(fact.scope, aired.scope)
  }

  every id: GameId { counts(fact, id) == counts(aired, id) }
}

spec fn is_same_first(scope: Scope, aired: Scope) -> Bool {
  if scope.subject is :player(player) and scope.conditions is [:facing(rival)] {
    return aired == scope
      or aired == Scope { ..scope, subject: :player(rival), conditions: [:facing(player)] }
  }

  aired == scope
}

spec fn counts(fact: Fact, id: GameId) -> Bool {
  any outing in fact.support() { outing.includes(id) }
}

// It was a streak, and whoever it named now has the opposite result in a game or a series that it
// counted.
spec fn is_overturned(aired: Fact, outings: [Outing]) -> Bool {
  aired.finding is :streak(streak, _) and any counted in streak.outings {
    any now in outings {
      is_same_contest(now, counted)
        and aired.scope.subject.has_result(now)
        and now.is_won() != streak.is_winning
    }
  }
}

spec fn is_same_contest(a: Outing, b: Outing) -> Bool {
  a.series.id == b.series.id and a.part == b.part
}

// The search claims this of every fact that it offers.
pub spec fn is_drawn_from(fact: Fact, log: Logbook) -> Bool {
  draws_on(fact, log) and fact.support().is_empty() == (fact.finding is :first)
}

pub proof fn repeats_are_recognized(
  fact: Fact,
  log: Logbook,
  aired: Fact,
  log_then: Logbook,
  airing: Airing,
  airings: [Airing],
) {
  require is_drawn_from(fact, log) and is_drawn_from(aired, log_then)
  require airing.is_record_of(aired) and airings.has(airing)
  claim airing.was_about(fact.scope, ids_of(fact.support())) == is_repeat(fact, aired)
  claim if is_repeat(fact, aired) and not is_overturned(aired, all_outings(log)) {
    was_used(fact, all_outings(log), airings)
  }

  has_each_game_once(fact, log)
  has_each_game_once(aired, log_then)
  stands_until_overturned(aired, log_then, airing, all_outings(log))
  if every id: GameId { counts(fact, id) == counts(aired, id) } {
    pigeonhole(ids_of(fact.support()), id => id, airing.games)
    pigeonhole(airing.games, id => id, ids_of(fact.support()))
  }
}

pub proof fn stands_until_overturned(
  aired: Fact,
  log_then: Logbook,
  airing: Airing,
  outings: [Outing],
) {
  require is_drawn_from(aired, log_then) and airing.is_record_of(aired)
  claim stands(airing, outings) == not is_overturned(aired, outings)

  has_each_game_once(aired, log_then)
  prove every counted in aired.support() { airing.games.has(counted.ids()[0]) }
}

// No streak sinks because its opposite was used, and one that's still true of the same games stays
// used.
pub proof fn only_what_was_said_sinks(
  fact: Fact,
  log: Logbook,
  aired: Fact,
  log_then: Logbook,
  airing: Airing,
) {
  require is_drawn_from(fact, log) and fact.is_true(all_outings(log))
  require is_drawn_from(aired, log_then) and airing.is_record_of(aired)
  require fact.scope.overall() == aired.scope.overall()
  claim if fact.finding is :streak(now, _) and aired.finding is :streak(then, _) {
    was_used(fact, all_outings(log), [airing])
      == (now.is_winning == then.is_winning and is_repeat(fact, aired))
  }

  repeats_are_recognized(fact, log, aired, log_then, airing, [airing])
  stands_until_overturned(aired, log_then, airing, all_outings(log))
  if is_repeat(fact, aired) { overturned_just_if_opposite(fact, log, aired, log_then) }
}

proof fn overturned_just_if_opposite(fact: Fact, log: Logbook, aired: Fact, log_then: Logbook) {
  require is_drawn_from(fact, log) and fact.is_true(all_outings(log))
  require is_drawn_from(aired, log_then) and is_repeat(fact, aired)
  require fact.scope.overall() == aired.scope.overall()
  claim if fact.finding is :streak(now, _) and aired.finding is :streak(then, _) {
    is_overturned(aired, all_outings(log)) == (now.is_winning != then.is_winning)
  }

  :streak(now, _) = fact.finding else return
  :streak(then, _) = aired.finding else return
  prove every counted in then.outings {
    any outing in now.outings { is_same_contest(outing, counted) }
  } by {
    prove counted.includes(counted.ids()[0])
    prove counts(aired, counted.ids()[0])
    prove counts(fact, counted.ids()[0])
  }

  prove every outing in now.outings {
    every other in all_outings(log) {
      if is_same_contest(other, outing) and fact.scope.subject.has_result(other) { other == outing }
    }
  } by {
    has_one_result(fact.scope.subject, outing, other, log)
  }

  prove any outing in now.outings { is_same_contest(outing, then.outings[0]) }
}

// Nobody is on both sides of a game or a series.
proof fn has_one_result(subject: Subject, outing: Outing, other: Outing, log: Logbook) {
  require log.series.has(outing.series) and log.series.has(other.series)
  require subject.took_part(outing)
  claim if is_same_contest(other, outing) and subject.has_result(other) { other == outing }
}

proof fn has_each_game_once(fact: Fact, log: Logbook) {
  require is_drawn_from(fact, log)

  spec ids = ids_of(fact.support())
  claim ids.all_distinct(id => id) and ids.is_empty() == (fact.finding is :first)
  claim every id: GameId { ids.has(id) == counts(fact, id) }

  lists_its_games(fact, log)
}
