// The match that's coming up, and the scopes that are worth searching before it.
import ./harms { counts_games_of }
import ./milestone { Tally }
import ./outing { Unit }
import ./scope { Condition, Scope, Subject }
import ./series { BestOf, Side }

pub data Entrant { team: Text, players: List<Text> = [] }

pub data Matchup { blue: Entrant, red: Entrant, best_of: BestOf, arenas: List<Text> }

pub fn Matchup.on(self, side: Side) -> read Entrant {
  if side == :blue { @blue } else { @red }
}

// The teams in alphabetical order. Ties between facts are settled by that order, so it makes no
// difference which team was picked first.
pub fn Matchup.entrants(self) -> (Entrant, Entrant) {
  if @blue.team <= @red.team { (@blue, @red) } else { (@red, @blue) }
}

pub fn Matchup.scopes(self) -> List<Scope> {
  claim every scope: Scope {
    if counts_games_of(scope, @blue, @red) or counts_games_of(scope, @red, @blue) {
      result.has(scope)
    }
  }

  (us, them) = @entrants()
  @scopes_for(us, them) + @scopes_for(them, us)
}

// How near a milestone has to be for this match to bring it. Only career totals, and those against
// one team or on one arena, are worth counting, so the rest have no reach at all.
pub fn Matchup.milestone_reach(self, scope: Scope, tally: Tally) -> Int {
  most_games = if tally == :wins { @best_of.wins_needed } else { @best_of.games }
  match scope.conditions {
    [] | [:against(_)] => if scope.unit == :games { most_games } else { 1 }
    [:on_arena(_)] => 1
    else => 0
  }
}

fn Matchup.scopes_for(self, us: Entrant, them: Entrant) -> List<Scope> {
  claim every scope: Scope {
    if counts_games_of(scope, us, them) { result.has(scope) }
  }

  team = Subject.team(us.team)
  opponent: List<Condition> = [:against(them.team)]
  arenas = @arenas.map(arena => Condition.on_arena(arena))
  rivals = them.players.map(player => Condition.facing(player))
  format: List<Condition> = [:best_of(@best_of)]

  is_long = @best_of.is_long()
  stages: List<Condition> = if is_long { [:in_opener, :in_decider] } else { [] }
  starts: List<Condition> = if is_long { [:after_winning_opener, :after_losing_opener] } else { [] }

  shared: List<List<Condition>> = [copy opponent, arenas, stages, rivals]
  var scopes = combine(team, :games, shared)
  scopes.append(combine(team, :series, [opponent, format, starts]))
  for at, player in us.players {
    invariant every scope: Scope {
      if counts_games_of(scope, us, them)
          and (if scope.subject is :player(name) { us.players[..at].has(name) }) {
        scopes.has(scope)
      }
    }

    partners = us.players.filter(other => other != player).map(other => Condition.alongside(other))
    scopes.append(combine(:player(player), :games, copy shared + [partners]))
  }

  scopes
}

// The scopes with no condition, with one, and with two that are on different topics.
fn combine(subject: Subject, unit: Unit, topics: [List<Condition>]) -> List<Scope> {
  claim result.has(Scope { subject, unit })
  claim every topic in topics {
    every condition in topic { result.has(Scope { subject, unit, conditions: [condition] }) }
  }

  var scopes: List<Scope> = [Scope { subject, unit }]
  for at, topic in topics {
    for condition in topic {
      scopes.push(Scope { subject, unit, conditions: [condition] })
      for second in topics[at + 1..].flat_map(later => later) {
        scopes.push(Scope { subject, unit, conditions: [condition, second] })
      }
    }
  }

  scopes
}
