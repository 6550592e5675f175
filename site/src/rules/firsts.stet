// First meetings: what the coming match could bring that the log has never seen.
import ./fact { Fact }
import ./matchup { Entrant, Matchup }
import ./outing { Outing }
import ./scope { Condition, Scope, Subject }

// A first rests on no games, so it has no twin in the usual sense. The same idea still applies:
// it's left out if a simpler first already covers it.
data Question { scope: Scope, covered_by: List<Scope> = [] }

pub fn first_meetings(matchup: Matchup, outings: [Outing]) -> List<Fact> {
  claim every fact in result { fact.finding is :first and fact.is_true(outings) }

  var facts = List<Fact>()
  for question in questions(matchup) {
    if has_happened(question.scope, outings) { continue }
    if question.covered_by.all(simpler => has_happened(simpler, outings)) {
      facts.push(Fact { scope: question.scope, finding: :first })
    }
  }

  facts
}

fn has_happened(scope: Scope, outings: [Outing]) -> Bool {
  outings.any(outing => scope.covers(outing))
}

fn games_of(subject: Subject, conditions: List<Condition>) -> Scope {
  require conditions.size <= 2

  Scope { subject, unit: :games, conditions }
}

fn questions(matchup: Matchup) -> List<Question> {
  (us, them) = matchup.entrants()
  meeting = games_of(:team(us.team), [:against(them.team)])
  meeting_when = meeting_under(us.team, them.team, _)

  var all: List<Question> = [Question { scope: copy meeting }]
  all.push(Question { scope: meeting_when(:best_of(matchup.best_of)), covered_by: [copy meeting] })
  if matchup.best_of.is_long() {
    all.push(Question { scope: meeting_when(:in_decider), covered_by: [copy meeting] })
  }

  for arena in matchup.arenas {
    debuts = [us.team, them.team].map(team => games_of(:team(team), [:on_arena(arena)]))
    all.append(debuts.map(scope => Question { scope }))
    all.push(Question {
      scope: meeting_when(:on_arena(arena)),
      covered_by: debuts + [copy meeting],
    })
  }

  all + player_questions(us, them, meeting)
}

fn meeting_under(team: Str, opponent: Str, condition: Condition) -> Scope {
  games_of(:team(team), [:against(opponent), condition])
}

fn player_questions(us: Entrant, them: Entrant, meeting: Scope) -> List<Question> {
  visits =
    us.players.map(player => visit(player, them)) + them.players.map(player => visit(player, us))
  var all = visits.map(scope => Question { scope, covered_by: [copy meeting] })
  for player in us.players {
    for rival in them.players {
      all.push(Question {
        scope: games_of(:player(player), [:facing(rival)]),
        covered_by: [copy meeting, visit(player, them), visit(rival, us)],
      })
    }
  }

  all
}

fn visit(player: Str, opponent: Entrant) -> Scope {
  games_of(:player(player), [:against(opponent.team)])
}
