// The order in which results were played, as a viewer would see it, and what a count owes to it.
import ../clashes { Clash }
import ../fact { Fact }
import ../logbook { Logbook }
import ../outing { Outing, all_outings, is_in_log_order }
import ../scope { Scope }

// The first was in a series that began sooner, or was an earlier game of the same series. Where the
// page warns that the two series clash, nobody can say.
spec fn was_played_before(first: Outing, second: Outing, log: Logbook) -> Bool {
  first.series.start() < second.series.start()
    or (first.series == second.series
      and first.part is :game(a)
      and second.part is :game(b)
      and a < b)
    or log.clashes.has(Clash { first: first.series, second: second.series })
}

// A fact counts results that are in the log, each of them once, in the order that they were played.
pub spec fn counts_in_order(fact: Fact, log: Logbook) -> Bool {
  counted = fact.support()
  every later in 0..counted.size {
    log.series.has(counted[later].series)
      and every earlier in 0..later { was_played_before(counted[earlier], counted[later], log) }
  }
}

// Any result under a streak's conditions that it doesn't count was played before all that it does.
pub spec fn skips_nothing(fact: Fact, log: Logbook) -> Bool {
  :streak(streak, _) = fact.finding else return true
  every outing: Outing {
    if log.series.has(outing.series) and fact.scope.covers(outing) {
      streak.outings.has(outing)
        or every counted in streak.outings { was_played_before(outing, counted, log) }
    }
  }
}

pub proof fn true_facts_keep_order(fact: Fact, log: Logbook) {
  require fact.is_true(all_outings(log))
  claim counts_in_order(fact, log)
  claim skips_nothing(fact, log)

  // A streak is the end of its history, so whatever it leaves out comes before it there.
  support_is_in_order(fact, log)
  one_history_was_played_in_order(
    fact.scope,
    all_outings(log).filter(outing => fact.scope.covers(outing)),
    log,
  )
}

pub spec fn is_part_of_history(outings: [Outing], scope: Scope, log: Logbook) -> Bool {
  is_in_log_order(outings, log)
    and every outing in outings { log.series.has(outing.series) and scope.covers(outing) }
}

pub spec fn draws_on(fact: Fact, log: Logbook) -> Bool {
  is_part_of_history(fact.support(), fact.scope, log)
}

pub proof fn support_is_in_order(fact: Fact, log: Logbook) {
  require fact.is_true(all_outings(log))
  claim draws_on(fact, log)

  spec history = all_outings(log).filter(outing => fact.scope.covers(outing))
  filter_keeps_order(history, log, outing => outing.is_won())
}

proof fn filter_keeps_order(outings: [Outing], log: Logbook, keep: fn(Outing) -> Bool) {
  require is_in_log_order(outings, log)
  claim is_in_log_order(outings.filter(keep), log)

  if outings.size > 0 { filter_keeps_order(outings[..outings.size - 1], log, keep) }
}

proof fn one_history_was_played_in_order(scope: Scope, outings: [Outing], log: Logbook) {
  require is_part_of_history(outings, scope, log)
  claim every later in 0..outings.size {
    every earlier in 0..later { was_played_before(outings[earlier], outings[later], log) }
  } by {
    log_order_is_playing_order(scope, outings[earlier], outings[later], log)
  }
}

proof fn log_order_is_playing_order(scope: Scope, first: Outing, second: Outing, log: Logbook) {
  require log.series.has(first.series) and log.series.has(second.series)
  require scope.covers(first) and scope.covers(second) and first.precedes(second, log)
  claim was_played_before(first, second, log)

  prove log.series[log.place_of(first.series.id)] == first.series
  prove log.series[log.place_of(second.series.id)] == second.series
}
