// The record of a fact being used on air, and how it's recognized afterward.
import json { Json }
import ./fact { Fact }
import ./milestone { Tally }
import ./outing { GameId, ids_of }
import ./rename { Rename }
import ./scope { Condition, Scope }

// A story is a fact apart from its count, so it stays the same while a streak grows. A streak that
// ends and begins again is a new story, and so is one that a correction turns round. Only a streak
// has `is_winning`, and one that an early version saved doesn't.
pub data Story { scope: Scope, angle: Angle, is_winning: Bool? = none }
pub type Angle = streak(since: GameId?) | milestone(Tally, target: Int) | first

pub fn story_of(fact: Fact) -> Story {
  angle: Angle = match fact.finding {
    :streak(streak, _) => :streak(streak.outings.first().map(outing => outing.game_ids()[0]))
    :milestone(milestone) => :milestone(milestone.tally, milestone.target)
    :first => :first
  }

  Story { scope: fact.scope, angle, is_winning: fact.is_winning() }
}

// Whether the fact is this story as it stands now. A result that's filled in or redated can put
// another game ahead of the one that a streak began with.
pub fn Story.goes_on_in(self, fact: Fact) -> Bool {
  if @scope != fact.scope { return false }
  if @angle is :streak(some(since)) {
    fact.finding is :streak(streak, _)
      and (@is_winning is none or @is_winning == streak.is_winning)
      and fact.games().has(since)
  } else {
    self == story_of(fact)
  }
}

// Two teams' first meeting is told from the side that comes first in the alphabet.
pub fn Story.renamed(self, rename: Rename) -> Story {
  var scope = @scope.renamed(rename)
  if @angle is :first
      and (scope.subject, scope.conditions.first()) is (:team(us), some(:against(them)))
      and them < us {
    scope = Scope {
      ..scope,
      subject: :team(them),
      conditions: [Condition.against(us)] + scope.conditions[1..],
    }
  }

  Story { ..self, scope }
}

// Two players' first meeting as it's told from the other's side. Any other story stays as it is.
pub fn Story.turned_round(self) -> Story {
  (:first, :player(player), [:facing(rival)]) =
    (@angle, @scope.subject, @scope.conditions) else return self
  Story {
    ..self,
    scope: Scope { ..@scope, subject: :player(rival), conditions: [:facing(player)] },
  }
}

pub data Airing {
  key id: Text,
  at: Moment,
  sentence: Text,
  story: Story,
  games: List<GameId>,
  renames_seen: Int = 0,
}

pub Airing is Json

pub fn Airing.new(id: Str, at: Moment, sentence: Str, fact: Fact) -> Airing {
  claim result.is_record_of(fact)

  Airing { id, at, sentence, story: story_of(fact), games: fact.games() }
}

pub spec fn Airing.is_record_of(self, fact: Fact) -> Bool {
  @story.scope == fact.scope
    and @story.is_winning == fact.is_winning()
    and @games == ids_of(fact.support())
}

// Whether this very fact was used. It makes no difference if it was worded another way then, or if
// a corrected date has since put its games in another order.
pub fn Airing.used(self, scope: Scope, games: [GameId]) -> Bool {
  claim result == @was_about(scope, games)

  if @games.size != games.size { return false }
  if games.is_empty() {
    return @story.scope == scope or are_one_meeting(@story.scope, scope)
  }

  @games == games or (@games.all(id => games.has(id)) and games.all(id => @games.has(id)))
}

pub spec fn Airing.was_about(self, scope: Scope, games: [GameId]) -> Bool {
  @games.size == games.size
    and (every id: GameId { @games.has(id) == games.has(id) })
    and if games.is_empty() {
      @story.scope == scope or are_one_meeting(@story.scope, scope)
    }
}

// Which of two players is named first goes by their teams, and so may change with a transfer.
fn are_one_meeting(a: Scope, b: Scope) -> Bool {
  a.unit == b.unit
    and a.conditions is [:facing(rival)]
    and b.conditions is [:facing(player)]
    and a.subject == :player(player)
    and b.subject == :player(rival)
}
