// Something worth saying before a match, and what it takes for that to be true.
import ./milestone { Milestone, Tally, is_round, near_milestone }
import ./outing { GameId, Outing, ids_of }
import ./record { Record, record_at_stake }
import ./scope { Scope }
import ./specs/record_book { has_the_right_record }
import ./streak { Streak, current_streak }

pub type Finding = streak(Streak, Record?) | milestone(Milestone) | first

pub data Fact { scope: Scope, finding: Finding }

// Whether the fact is true of these outings, under its own scope and no other.
pub spec fn Fact.is_true(self, outings: [Outing]) -> Bool {
  history = outings.filter(outing => @scope.covers(outing))
  match @finding {
    :streak(streak, record) => streak.is_current_in(history)
      and if record is some(held) { held.is_unbroken(@scope, streak.is_winning, outings) }
    :milestone(milestone) => milestone.is_ahead_in(history)
    :first => history.is_empty()
  }
}

// Which way the fact's streak went, if it's a streak.
pub fn Fact.is_winning(self) -> Bool? {
  if @finding is :streak(streak, _) { streak.is_winning } else { none }
}

// The results that the fact counts, oldest first.
pub fn Fact.support(self) -> [Outing] {
  match @finding {
    :streak(streak, _) => streak.outings
    :milestone(milestone) => milestone.outings
    :first => []
  }
}

// The games that the fact rests on, oldest first. A count of series rests on all of their games.
pub fn Fact.games(self) -> List<GameId> {
  claim result == ids_of(@support())

  @support().flat_map(outing => outing.game_ids())
}

// Short runs turn up everywhere once there are conditions to choose from, so each condition asks
// for one more game.
pub fn shortest_streak(scope: Scope) -> Int {
  if scope.unit == :series { 3 } else { 3 + scope.conditions.size }
}

// `history` is the scope's own, and `outings` are the whole log's.
pub fn facts_under(
  scope: Scope,
  history: [Outing],
  outings: [Outing],
  milestone_reach: fn(Tally) -> Int,
) -> List<Fact> {
  proved require history == outings.filter(outing => scope.covers(outing))
  claim every fact in result { fact.scope == scope and fact.is_true(outings) }
  claim every fact in result { has_the_right_record(fact, outings) }
  claim every fact in result {
    match fact.finding {
      :streak(streak, _) => streak.outings.size >= shortest_streak(scope)
      :milestone(milestone) =>
        is_round(milestone.target) and milestone.to_go() <= milestone_reach(milestone.tally)
      :first => false
    }
  }

  claim every due: Streak {
    if due.is_current_in(history) and due.outings.size >= shortest_streak(scope) {
      any fact in result { fact.finding is :streak(streak, _) and streak == due }
    }
  }

  claim every due: Milestone {
    if due.is_ahead_in(history) and due.is_within(milestone_reach(due.tally)) {
      result.has(Fact { scope, finding: :milestone(due) })
    }
  }

  var facts = List<Fact>()
  if current_streak(history) is some(streak) and streak.outings.size >= shortest_streak(scope) {
    facts.push(Fact {
      scope,
      finding: :streak(streak, record_at_stake(scope, streak, history, outings)),
    })
  }

  for tally in Tally.all {
    reach = milestone_reach(tally)
    if reach > 0 and near_milestone(history, tally, reach) is some(milestone) {
      facts.push(Fact { scope, finding: :milestone(milestone) })
    }
  }

  facts
}
