// The record that a streak is closing in on, has equaled or has just passed.
import ./outing { Outing }
import ./scope { Scope, Subject }
import ./specs/record_book {
  is_right_record, is_the_longest, longest_settles_it, other_results, stayed_within,
}
import ./streak { Streak }

// A shorter run isn't much of a record.
const shortest_record = 5

// The longest run other than the streak itself, under the same conditions. A league record is the
// longest by any team, and otherwise it's the subject's own.
pub data Record { holder: Subject, is_league_wide: Bool, outings: List<Outing> }

// How far a streak has come toward its record. Once it's the league's longest, the other run is
// only the next longest, since that may have come later, and never have been the record.
pub type Progress = one_short | level | past_own_record | longest_in_league

// The record is at stake, so a streak that's shorter is just one short.
pub fn Record.progress_of(self, streak: Streak) -> Progress {
  if streak.outings.size < @outings.size { return :one_short }
  if streak.outings.size == @outings.size { return :level }
  if @is_league_wide { :longest_in_league } else { :past_own_record }
}

// The record was itself an unbroken run, under the streak's conditions and in the same direction.
pub spec fn Record.is_unbroken(self, scope: Scope, is_winning: Bool, outings: [Outing]) -> Bool {
  held_under = Scope { ..scope, subject: @holder }
  is_run_in(@outings, outings.filter(outing => held_under.covers(outing)), is_winning)
}

pub spec fn is_run_in(run: [Outing], history: [Outing], is_winning: Bool) -> Bool {
  (every outing in run { outing.is_won() == is_winning })
    and any start in 0..=history.size - run.size { history[start..start + run.size] == run }
}

pub spec fn all_went(history: [Outing], from: Int, to: Int, is_winning: Bool) -> Bool {
  0 <= from <= to <= history.size and every at in from..to { history[at].is_won() == is_winning }
}

pub spec fn has_none_longer(history: [Outing], end: Int, is_winning: Bool, length: Int) -> Bool {
  every to in 0..=end {
    every from in 0..to {
      to - from <= length or not all_went(history, from, to, is_winning)
    }
  }
}

// The longest run of wins or of losses before position `end`. Of two as long, it's the first.
fn longest_run(history: [Outing], end: Size, is_winning: Bool) -> List<Outing> {
  require end <= history.size
  claim is_run_in(result, history, is_winning) and is_run_in(result, history[..end], is_winning)
  claim has_none_longer(history[..end], end, is_winning, result.size)

  var best_start = 0, best_end = 0, start = 0
  for at in 0..end {
    invariant all_went(history, start, at, is_winning)
    invariant start == 0 or history[start - 1].is_won() != is_winning

    // The best run so far is the longest of all that end by here.
    invariant has_none_longer(history, at, is_winning, best_end - best_start)

    if history[at].is_won() != is_winning {
      start = at + 1
    } else if at + 1 - start > best_end - best_start {
      (best_start, best_end) = (start, at + 1)
    }
  }

  history[best_start..best_end]
}

// The league's record if that's at stake, and otherwise the subject's own if that is.
pub fn record_at_stake(
  scope: Scope,
  streak: Streak,
  history: [Outing],
  outings: [Outing],
) -> Record? {
  proved require history == outings.filter(outing => scope.covers(outing))
  claim if result is some(record) { record.is_unbroken(scope, streak.is_winning, outings) }
  claim is_right_record(result, scope, streak, outings)

  if streak.outings.size + 1 < shortest_record { return none }
  own = Record {
    holder: scope.subject,
    is_league_wide: false,
    outings: longest_run(history, max(0, history.size - streak.outings.size), streak.is_winning),
  }

  proof longest_settles_it(own, scope, streak, outings, 4)
  if scope.subject is :team(_) and scope.conditions.is_empty() {
    league = league_record(scope, streak, own, outings)
    proof longest_settles_it(league, scope, streak, outings, 4)
    proof longest_settles_it(league, scope, streak, outings, streak.outings.size + 1)
    if is_at_stake(league, streak) { return league }
  }

  if is_at_stake(own, streak) { own } else { none }
}

fn is_at_stake(record: Record, streak: Streak) -> Bool {
  record.outings.size >= shortest_record and streak.outings.size + 1 >= record.outings.size
}

fn league_record(scope: Scope, streak: Streak, own: Record, outings: [Outing]) -> Record {
  require scope.conditions.is_empty()
  proved require own.is_unbroken(scope, streak.is_winning, outings)
  proved require is_the_longest(own, scope, streak, outings)
  claim result.is_unbroken(scope, streak.is_winning, outings)
  claim result.is_league_wide and is_the_longest(result, scope, streak, outings)

  var best = Record { ..own, is_league_wide: true }
  holders = Set.of(outings.map(outing => Subject.team(outing.team())))
  for holder in holders {
    invariant best.is_league_wide and best.outings.size >= own.outings.size
    invariant best.holder == scope.subject or best.holder is :team(_)
    invariant is_run_in(
      best.outings,
      other_results(best.holder, scope, streak, outings),
      streak.is_winning,
    )
    invariant every done in holders {
      _rest.has(done) or stayed_within(best.outings.size, done, scope, streak, outings)
    }

    if holder == scope.subject { continue }
    history = Scope { subject: holder, unit: scope.unit }.history(outings)
    run = longest_run(history, history.size, streak.is_winning)
    if run.size > best.outings.size { best = Record { holder, is_league_wide: true, outings: run } }
  }

  prove every team: Text {
    holders.has(:team(team)) or other_results(:team(team), scope, streak, outings).is_empty()
  }

  best
}
