// The search compares facts by lists of ids. This shows that two such lists are equal just when the
// facts rest on the same games of the log.
import ../fact { Fact }
import ../logbook { Logbook }
import ../outing { GameId, Outing, ids_of }
import ../scope { Scope }
import ../series { Series }
import ../simplest { has_no_twins, rest_on_same_games }
import ./order { draws_on, is_part_of_history }

// The fact counts this game, or the whole of its series.
pub spec fn rests_on(fact: Fact, series: Frozen<Series>, position: Int) -> Bool {
  any outing in fact.support() {
    outing.series == series and (if outing.part is :game(counted) { counted == position })
  }
}

pub spec fn share_all_games(a: Fact, b: Fact, log: Logbook) -> Bool {
  every series in log.series {
    every position in 0..series.games.size {
      rests_on(a, series, position) == rests_on(b, series, position)
    }
  }
}

// First meetings rest on no games at all, so several of them may be offered.
pub spec fn tells_no_games_twice(facts: [Fact], log: Logbook) -> Bool {
  every later in 0..facts.size {
    every earlier in 0..later {
      facts[later].finding is :first or not share_all_games(facts[earlier], facts[later], log)
    }
  }
}

pub proof fn no_twins_means_no_repeats(facts: [Fact], log: Logbook) {
  require has_no_twins(facts) and every fact in facts { draws_on(fact, log) }
  claim tells_no_games_twice(facts, log)

  prove every a in facts {
    every b in facts { rest_on_same_games(a, b) == share_all_games(a, b, log) }
  } by {
    ids_tell_the_same_games(a, b, log)
  }
}

pub proof fn ids_tell_the_same_games(a: Fact, b: Fact, log: Logbook) {
  require draws_on(a, log) and draws_on(b, log)
  claim rest_on_same_games(a, b) == share_all_games(a, b, log)

  lists_its_games(a, log)
  lists_its_games(b, log)
  if share_all_games(a, b, log) {
    prove every id in ids_of(a.support()) { ids_of(b.support()).has(id) }
    prove every id in ids_of(b.support()) { ids_of(a.support()).has(id) }
    same_members_sorted(ids_of(a.support()), ids_of(b.support()), (x, y) => id_precedes(x, y, log))
  }
}

spec fn id_precedes(a: GameId, b: GameId, log: Logbook) -> Bool {
  log.place_of(a.series) < log.place_of(b.series)
    or (a.series == b.series and a.position < b.position)
}

pub proof fn lists_its_games(fact: Fact, log: Logbook) {
  require draws_on(fact, log)
  claim ids_of(fact.support()).strictly_sorted((x, y) => id_precedes(x, y, log))
  claim every id in ids_of(fact.support()) {
    any series in log.series { series.id == id.series and id.position < series.games.size }
  }

  claim every series in log.series {
    every position in 0..series.games.size {
      rests_on(fact, series, position)
        == ids_of(fact.support()).has(GameId { series: series.id, position })
    }
  }

  ids_are_in_order(fact.support(), fact.scope, log)
  ids_are_named(fact.support())
}

proof fn ids_are_named(outings: [Outing]) {
  claim every id: GameId {
    ids_of(outings).has(id) == any outing in outings { outing.includes(id) }
  }

  if outings.size > 0 { ids_are_named(outings[..outings.size - 1]) }
}

proof fn ids_are_in_order(outings: [Outing], scope: Scope, log: Logbook) {
  require is_part_of_history(outings, scope, log)
  claim ids_of(outings).strictly_sorted((x, y) => id_precedes(x, y, log))

  if outings.size > 0 {
    spec earlier = outings[..outings.size - 1]
    spec last = outings[outings.size - 1]
    ids_are_in_order(earlier, scope, log)
    ids_are_named(earlier)
    prove ids_of(outings) == ids_of(earlier) + last.ids()
    prove every outing in earlier { all_ids_precede(outing, last, log) } by {
      games_follow_outings(outing, last, scope, log)
    }
  }
}

spec fn all_ids_precede(first: Outing, second: Outing, log: Logbook) -> Bool {
  every a: GameId {
    every b: GameId {
      if first.includes(a) and second.includes(b) { id_precedes(a, b, log) }
    }
  }
}

// Nobody is on both sides of a game, so no game comes up twice in one history.
proof fn games_follow_outings(first: Outing, second: Outing, scope: Scope, log: Logbook) {
  require scope.covers(first) and scope.covers(second) and first.precedes(second, log)
  claim all_ids_precede(first, second, log)
}
