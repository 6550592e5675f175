// The record of a fact being used on air, and how it's recognized afterward.
import json { Json }
import ./fact { Fact }
import ./milestone { Tally }
import ./outing { GameId }
import ./scope { Scope }

// A story is a fact apart from its count, so it stays the same while a streak grows. A streak that
// ends and begins again is a new story.
pub data Story { scope: Scope, angle: Angle }
pub type Angle = streak(since: GameId?) | milestone(Tally, target: Int) | first

pub fn story_of(fact: Fact) -> Story {
  angle: Angle = match fact.finding {
    :streak(streak, _) => :streak(streak.outings.first().map(outing => outing.game_ids()[0]))
    :milestone(milestone) => :milestone(milestone.tally, milestone.target)
    :first => :first
  }

  Story { scope: fact.scope, angle }
}

pub data Airing { key id: Text, at: Moment, sentence: Text, story: Story, games: List<GameId> }
pub Airing is Json

// Whether this very fact was used. It makes no difference if it was worded another way then.
pub fn Airing.used(self, story: Story, games: [GameId]) -> Bool {
  @games == games and (@story == story or not games.is_empty())
}
