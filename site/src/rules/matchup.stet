// The match that's coming up, and the scopes that are worth searching before it.
import ./milestone { Tally }
import ./outing { Unit }
import ./scope { Condition, Scope, Subject }
import ./series { BestOf, Side }
import ./specs/agenda { asks, furthest, has_live_conditions, is_raised_by, is_raised_for }

pub data Entrant { team: Text, players: List<Text> = [] }

pub data Matchup { blue: Entrant, red: Entrant, best_of: BestOf, arenas: List<Text> }

pub fn Matchup.on(self, side: Side) -> read Entrant {
  if side == :blue { @blue } else { @red }
}

// The teams in alphabetical order. Ties between facts are settled by that order, so it makes no
// difference which team was picked first.
pub fn Matchup.entrants(self) -> (Entrant, Entrant) {
  if @blue.team <= @red.team { (@blue, @red) } else { (@red, @blue) }
}

pub fn Matchup.scopes(self) -> List<Scope> {
  claim every scope: Scope { is_raised_by(scope, self) == asks(result, scope) }

  (us, them) = @entrants()
  @scopes_for(us, them) + @scopes_for(them, us)
}

// How near a milestone has to be for this match to bring it. Only career totals, and those against
// one team or on one arena, are worth counting, so the rest have no reach at all.
pub fn Matchup.milestone_reach(self, scope: Scope, tally: Tally) -> Int {
  claim result == furthest(scope, tally, @best_of)

  most_games = if tally == :wins { @best_of.wins_needed } else { @best_of.games }
  match scope.conditions {
    [] | [:against(_)] => if scope.unit == :games { most_games } else { 1 }
    [:on_arena(_)] => 1
    else => 0
  }
}

fn Matchup.scopes_for(self, us: Entrant, them: Entrant) -> List<Scope> {
  claim every scope: Scope { is_raised_for(scope, us, them, self) == asks(result, scope) }

  team = Subject.team(us.team)
  var scopes = @game_scopes(team, us, them) + @series_scopes(us, them)
  for at, player in us.players {
    invariant every scope: Scope {
      asks(scopes, scope)
        == (is_raised_for(scope, us, them, self)
          and if scope.subject is :player(name) { us.players[..at].has(name) })
    }

    scopes.append(@game_scopes(:player(player), us, them))
  }

  scopes
}

fn Matchup.game_scopes(self, subject: Subject, us: Entrant, them: Entrant) -> List<Scope> {
  claim every scope: Scope {
    asks(result, scope)
      == (scope.subject == subject
        and scope.unit == :games
        and has_live_conditions(scope, us, them, self))
  }

  opponent: List<Condition> = [:against(them.team)]
  arenas = @arenas.map(arena => Condition.on_arena(arena))
  stages: List<Condition> = if @best_of.is_long() { [:in_opener, :in_decider] } else { [] }
  rivals = them.players.map(player => Condition.facing(player))
  partners: List<Condition> = if subject is :player(player) {
    us.players.filter(other => other != player).map(other => Condition.alongside(other))
  } else {
    []
  }

  combine(subject, :games, [opponent, arenas, stages, rivals, partners])
}

fn Matchup.series_scopes(self, us: Entrant, them: Entrant) -> List<Scope> {
  claim every scope: Scope {
    asks(result, scope)
      == (scope.subject == :team(us.team)
        and scope.unit == :series
        and has_live_conditions(scope, us, them, self))
  }

  opponent: List<Condition> = [:against(them.team)]
  format: List<Condition> = [:best_of(@best_of)]
  starts: List<Condition> = if @best_of.is_long() {
    [:after_winning_opener, :after_losing_opener]
  } else {
    []
  }

  combine(:team(us.team), :series, [opponent, format, starts])
}

// No condition, or one from the first `count` topics, which one from a later topic may follow.
spec fn is_picked_from(conditions: [Condition], topics: [List<Condition>], count: Int) -> Bool {
  conditions.is_empty()
    or any at in 0..min(count, topics.size) { is_led_by(conditions, topics[at], topics[at + 1..]) }
}

spec fn is_led_by(conditions: [Condition], firsts: [Condition], later: [List<Condition>]) -> Bool {
  conditions.size > 0
    and firsts.has(conditions[0])
    and (conditions.size == 1 or any topic in later { topic.has(conditions[1]) })
}

// The scopes with no condition, with one, and with two that are on different topics.
fn combine(subject: Subject, unit: Unit, topics: [List<Condition>]) -> List<Scope> {
  claim every scope: Scope {
    result.has(scope)
      == (scope.subject == subject
        and scope.unit == unit
        and is_picked_from(scope.conditions, topics, topics.size))
  }

  var scopes: List<Scope> = [Scope { subject, unit }]
  for at, topic in topics {
    invariant every scope: Scope {
      scopes.has(scope)
        == (scope.subject == subject
          and scope.unit == unit
          and is_picked_from(scope.conditions, topics, at))
    }

    scopes.append(led_by(subject, unit, topic, topics[at + 1..]))
  }

  scopes
}

fn led_by(
  subject: Subject,
  unit: Unit,
  firsts: [Condition],
  later: [List<Condition>],
) -> List<Scope> {
  claim every scope: Scope {
    result.has(scope)
      == (scope.subject == subject
        and scope.unit == unit
        and is_led_by(scope.conditions, firsts, later))
  }

  var scopes = List<Scope>()
  seconds = later.flat_map(topic => topic)
  for first in firsts {
    scopes.push(Scope { subject, unit, conditions: [first] })
    scopes.append(seconds.map(second => Scope { subject, unit, conditions: [first, second] }))
  }

  scopes
}
