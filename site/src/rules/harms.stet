// What must never happen on air, stated from the viewer's side and without the search's own terms.
import ./fact { Fact }
import ./logbook { Logbook }
import ./outing { Outing, all_outings, is_oldest_first }
import ./scope { Scope }

// A fact counts single games or whole series, as its scope says, and never some of each.
pub spec fn counts_one_unit(fact: Fact) -> Bool {
  every outing in fact.support() { (outing.part is :whole) == (fact.scope.unit == :series) }
}

// Nobody can find a result in the log, under a streak's own conditions, that went the other way in
// a later series than the one in which the streak began.
pub spec fn cannot_be_contradicted(fact: Fact, log: Logbook) -> Bool {
  :streak(streak, _) = fact.finding else return true
  every outing: Outing {
    if log.series.has(outing.series) and fact.scope.covers(outing) {
      outing.is_won() == streak.is_winning
        or every counted in streak.outings { outing.series.start() <= counted.series.start() }
    }
  }
}

pub proof fn true_facts_stand(fact: Fact, log: Logbook) {
  require fact.is_true(all_outings(log))
  claim cannot_be_contradicted(fact, log)

  history_keeps_order(fact.scope, all_outings(log))
}

proof fn history_keeps_order(scope: Scope, outings: [Outing]) {
  require is_oldest_first(outings)
  claim is_oldest_first(outings.filter(outing => scope.covers(outing)))

  if outings.size > 0 { history_keeps_order(scope, outings[..outings.size - 1]) }
}
