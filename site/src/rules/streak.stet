// Runs of wins or losses in a history, which is a list of outings with the oldest first.
import ./outing { Outing }

pub data Streak {
  is_winning: Bool,
  outings: List<Outing>,
  // The result just before the streak began, unless the streak is all the history there is.
  before: Outing?,
}

// The streak is the end of the history with nothing skipped, it all went one way, and it couldn't
// be stated as any longer.
pub spec fn Streak.is_current_in(self, history: [Outing]) -> Bool {
  start = history.size - @outings.size
  0 <= start < history.size
    and history[start..] == @outings
    and (every outing in @outings { outing.is_won() == @is_winning })
    and if start == 0 {
      @before is none
    } else {
      @before == history[start - 1] and history[start - 1].is_won() != @is_winning
    }
}

pub fn current_streak(history: [Outing]) -> Streak? {
  claim (result is none) == history.is_empty()
  claim if result is some(streak) { streak.is_current_in(history) }

  is_winning = (try history.last()).is_won()
  match history.find_last_where(outing => outing.is_won() != is_winning) {
    some(at) => Streak { is_winning, outings: history[at + 1..], before: history[at] }
    none => Streak { is_winning, outings: history, before: none }
  }
}
