// All that the search owes the researcher before a match, as README.md gives it. It's written apart
// from the search, which is proved to cover it and to stay within it.
import ../fact { Fact }
import ../logbook { Logbook }
import ../matchup { Entrant, Matchup }
import ../milestone { Tally, is_round }
import ../outing { Outing, Unit }
import ../scope { Condition, Scope, Subject }
import ../series { BestOf }
import ../simplest { complexity }
import ./same_games { share_all_games }

// A streak that's long enough, or a milestone that's near enough, on a question that the match
// raises.
pub spec fn is_worth_telling(fact: Fact, matchup: Matchup) -> Bool {
  is_raised_by(fact.scope, matchup) and is_notable(fact, matchup.best_of)
}

pub spec fn is_notable(fact: Fact, best_of: BestOf) -> Bool {
  match fact.finding {
    :streak(streak, _) => streak.outings.size
      >= if fact.scope.unit == :series { 3 } else { 3 + fact.scope.conditions.size }
    :milestone(milestone) => is_round(milestone.target)
      and milestone.target - milestone.outings.size
        <= furthest(fact.scope, milestone.tally, best_of)
    :first => false
  }
}

pub spec fn furthest(scope: Scope, tally: Tally, best_of: BestOf) -> Int {
  if scope.conditions is [:on_arena(_)] { return 1 }
  if not (scope.conditions is [] | [:against(_)]) { return 0 }
  if scope.unit == :series { return 1 }
  if tally == :wins { best_of.games / 2 + 1 } else { best_of.games }
}

// The fact is offered, or else one that's on the same games and at least as simple.
pub spec fn is_told(due: Fact, offered: [Fact], log: Logbook) -> Bool {
  any fact in offered {
    fact.finding is not :first
      and share_all_games(fact, due, log)
      and fact.scope.conditions.size <= due.scope.conditions.size
      and complexity(fact) <= complexity(due)
  }
}

pub spec fn is_raised_by(scope: Scope, matchup: Matchup) -> Bool {
  is_raised_for(scope, matchup.blue, matchup.red, matchup)
    or is_raised_for(scope, matchup.red, matchup.blue, matchup)
}

// It's about our team, or the games of one of our players.
pub spec fn is_raised_for(scope: Scope, us: Entrant, them: Entrant, matchup: Matchup) -> Bool {
  is_ours = match scope.subject {
    :team(name) => name == us.team
    :player(name) => us.players.has(name) and scope.unit == :games
  }

  is_ours and has_live_conditions(scope, us, them, matchup)
}

// Each condition could come up in the match, and no two are on one topic.
pub spec fn has_live_conditions(
  scope: Scope,
  us: Entrant,
  them: Entrant,
  matchup: Matchup,
) -> Bool {
  (every condition in scope.conditions {
    could_come_up(condition, scope.subject, scope.unit, us, them, matchup)
  }) and if scope.conditions is [first, second] { topic(first) != topic(second) }
}

spec fn could_come_up(
  condition: Condition,
  subject: Subject,
  unit: Unit,
  us: Entrant,
  them: Entrant,
  matchup: Matchup,
) -> Bool {
  match condition {
    :against(team) => team == them.team
    :on_arena(arena) => unit == :games and matchup.arenas.has(arena)
    :in_opener | :in_decider => unit == :games and matchup.best_of != :one
    :facing(rival) => unit == :games and them.players.has(rival)
    :alongside(partner) => subject is :player(name) and partner != name and us.players.has(partner)
    :best_of(format) => unit == :series and format == matchup.best_of
    :after_winning_opener | :after_losing_opener => unit == :series and matchup.best_of != :one
  }
}

type Topic = opponent | arena | stage | rival | partner | format | start

spec fn topic(condition: Condition) -> Topic {
  match condition {
    :against(_) => :opponent
    :on_arena(_) => :arena
    :in_opener | :in_decider => :stage
    :facing(_) => :rival
    :alongside(_) => :partner
    :best_of(_) => :format
    :after_winning_opener | :after_losing_opener => :start
  }
}

// The same question, with its two conditions the other way round.
pub spec fn turned(scope: Scope) -> Scope {
  if scope.conditions is [first, second] {
    Scope { ..scope, conditions: [second, first] }
  } else {
    scope
  }
}

pub spec fn asks(scopes: [Scope], scope: Scope) -> Bool {
  scopes.has(scope) or scopes.has(turned(scope))
}
