// Of two facts that are on the same games and as simple as each other, the alphabet picks one. A
// rename can change its choice, and the cues and airings of the one then go to the other.
import ./airing { Story, story_of }
import ./fact { Fact, facts_under }
import ./matchup { Matchup }
import ./outing { Outing }
import ./renames { Renames }
import ./scope { Scope, Subject }
import ./simplest { complexity, rest_on_same_games }

// The story that's offered in place of each of these that has lost such a tie.
pub fn rewordings(
  stories: [Story],
  offered: [Fact],
  matchup: Matchup,
  outings: [Outing],
  renames: Renames,
) -> Map<Story, Story> {
  claim every story, now in result {
    any fact in offered { now == story_of(fact) and is_tied_with(fact, story, outings) }
  }

  // So a winning streak never becomes a drought this way either.
  claim every story, now in result {
    story.is_winning is none or now.is_winning == story.is_winning
  }

  var found = Map<Story, Story>()
  if renames.all.is_empty() { return found }
  searched = Set.of(matchup.scopes())
  for story in stories {
    if story.angle is :first or not searched.has(story.scope) { continue }
    if offered.any(fact => story.goes_on_in(fact)) { continue }
    if winner_of_tie(story, offered, matchup, outings) is some(fact)
        and hangs_on_a_rename(story.scope, fact.scope, matchup, renames) {
      found[story] = story_of(fact)
    }
  }

  found
}

// The story is still true, on just the games that this fact counts, and is no simpler or less so.
spec fn is_tied_with(fact: Fact, story: Story, outings: [Outing]) -> Bool {
  any own: Fact {
    own.is_true(outings)
      and story.goes_on_in(own)
      and rest_on_same_games(own, fact)
      and complexity(own) == complexity(fact)
  }
}

fn winner_of_tie(story: Story, offered: [Fact], matchup: Matchup, outings: [Outing]) -> Fact? {
  // Most stories that have lapsed are simply over, and this saves reading the log for each.
  rivals = offered.filter(fact => could_tie(story, fact))
  if rivals.is_empty() { return none }

  scope = story.scope
  own = try facts_under(
    scope,
    scope.history(outings),
    outings,
    tally => matchup.milestone_reach(scope, tally),
  ).first_where(fact => story.goes_on_in(fact))
  rivals.first_where(fact => complexity(fact) == complexity(own) and fact.games() == own.games())
}

fn could_tie(story: Story, fact: Fact) -> Bool {
  fact.finding is not :first
    and fact.scope.conditions.size == story.scope.conditions.size
    and fact.support().all(outing => {
      story.scope.covers(outing)
        or story.scope.covers(Outing { ..outing, side: outing.side.other() })
    })
}

// The search goes by the teams' names, then by the players', and then by those in the conditions.
fn hangs_on_a_rename(a: Scope, b: Scope, matchup: Matchup, renames: Renames) -> Bool {
  if is_blue(a.subject, matchup) != is_blue(b.subject, matchup) {
    return renames.gave(:team, matchup.blue.team) or renames.gave(:team, matchup.red.team)
  }

  if a.subject != b.subject {
    return renames.gave(:player, a.subject.name()) or renames.gave(:player, b.subject.name())
  }

  (a.conditions + b.conditions).any(condition => {
    a.conditions.has(condition) != b.conditions.has(condition)
      and condition.named() is some((kind, name))
      and renames.gave(kind, name)
  })
}

fn is_blue(subject: Subject, matchup: Matchup) -> Bool {
  match subject {
    :team(name) => name == matchup.blue.team
    :player(name) => matchup.blue.players.has(name)
  }
}
