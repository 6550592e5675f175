// When two facts rest on the same games, only the simpler one is offered.
import ./fact { Fact }
import ./outing { GameId, ids_of }

// The fact with fewer conditions is always the simpler. After that, it's simpler to speak of a team
// than a player, of games than series, of a streak than a milestone, and of winners than losers.
pub fn complexity(fact: Fact) -> Int {
  is_about_player = fact.scope.subject is :player(_)
  is_in_series = fact.scope.unit == :series
  telling = match fact.finding {
    :streak(streak, _) => Int(not streak.is_winning)
    :milestone(_) | :first => 2
  }

  12 * fact.scope.conditions.size + 6 * Int(is_about_player) + 3 * Int(is_in_series) + telling
}

pub proof fn fewer_conditions_are_simpler(a: Fact, b: Fact) {
  claim if a.scope.conditions.size < b.scope.conditions.size { complexity(a) < complexity(b) }
}

pub spec fn rest_on_same_games(a: Fact, b: Fact) -> Bool {
  ids_of(a.support()) == ids_of(b.support())
}

// First meetings rest on no games at all, which doesn't make them twins of each other.
pub spec fn has_no_twins(facts: [Fact]) -> Bool {
  every later in 0..facts.size {
    every earlier in 0..later {
      facts[later].finding is :first or not rest_on_same_games(facts[earlier], facts[later])
    }
  }
}

// Of two facts that are equally simple, the earlier is kept.
pub fn simplest(candidates: [Fact]) -> List<Fact> {
  claim every fact in result { candidates.has(fact) }
  claim has_no_twins(result)

  // Each candidate is offered, or else one that's on the same games and at least as simple.
  claim every candidate in candidates {
    any fact in result {
      rest_on_same_games(fact, candidate) and complexity(fact) <= complexity(candidate)
    }
  }

  var by_games = Map<List<GameId>, Fact>()
  for at, candidate in candidates {
    invariant every games, kept in by_games {
      ids_of(kept.support()) == games and candidates.has(kept)
    }

    invariant every earlier in candidates[..at] {
      by_games.get(ids_of(earlier.support())) is some(kept)
        and complexity(kept) <= complexity(earlier)
    }

    games = candidate.games()
    if by_games.get(games) is some(kept) and complexity(kept) <= complexity(candidate) { continue }
    by_games[games] = candidate
  }

  by_games.values()
}
