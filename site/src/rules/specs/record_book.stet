// What someone with the record book in hand could hold against a streak's record, or its lack of
// one.
import ../fact { Fact }
import ../outing { Outing }
import ../record { Record, all_went, has_none_longer, is_run_in }
import ../scope { Scope, Subject }
import ../streak { Streak }

pub spec fn has_the_right_record(fact: Fact, outings: [Outing]) -> Bool {
  if fact.finding is :streak(streak, record) {
    is_right_record(record, fact.scope, streak, outings)
  }
}

// A record is quoted just when one is at stake, and it's the league's if that is. It's a real run
// other than the streak, and no other was longer.
pub spec fn is_right_record(
  record: Record?,
  scope: Scope,
  streak: Streak,
  outings: [Outing],
) -> Bool {
  is_for_league = scope.subject is :team(_)
    and scope.conditions.is_empty()
    and is_at_stake(true, scope, streak, outings)
  some(held) =
    record else return not is_for_league and not is_at_stake(false, scope, streak, outings)
  held.is_league_wide == is_for_league
    and is_at_stake(is_for_league, scope, streak, outings)
    and is_the_longest(held, scope, streak, outings)
}

// Some other run reached five, and none was more than one longer than the streak.
spec fn is_at_stake(is_league_wide: Bool, scope: Scope, streak: Streak, outings: [Outing]) -> Bool {
  not none_went_past(4, is_league_wide, scope, streak, outings)
    and none_went_past(streak.outings.size + 1, is_league_wide, scope, streak, outings)
}

pub spec fn is_the_longest(
  record: Record,
  scope: Scope,
  streak: Streak,
  outings: [Outing],
) -> Bool {
  (record.holder == scope.subject or (record.is_league_wide and record.holder is :team(_)))
    and is_run_in(
      record.outings,
      other_results(record.holder, scope, streak, outings),
      streak.is_winning,
    )
    and none_went_past(record.outings.size, record.is_league_wide, scope, streak, outings)
}

pub spec fn none_went_past(
  length: Int,
  is_league_wide: Bool,
  scope: Scope,
  streak: Streak,
  outings: [Outing],
) -> Bool {
  stayed_within(length, scope.subject, scope, streak, outings)
    and if is_league_wide {
      every team: Text { stayed_within(length, :team(team), scope, streak, outings) }
    }
}

pub spec fn stayed_within(
  length: Int,
  holder: Subject,
  scope: Scope,
  streak: Streak,
  outings: [Outing],
) -> Bool {
  results = other_results(holder, scope, streak, outings)
  has_none_longer(results, results.size, streak.is_winning, length)
}

// The holder's results under the streak's conditions, apart from the streak itself.
pub spec fn other_results(
  holder: Subject,
  scope: Scope,
  streak: Streak,
  outings: [Outing],
) -> [Outing] {
  held_under = Scope { ..scope, subject: holder }
  history = outings.filter(outing => held_under.covers(outing))
  if holder == scope.subject {
    history[..max(0, history.size - streak.outings.size)]
  } else {
    history
  }
}

// The longest run settles whether any went past a given length.
pub proof fn longest_settles_it(
  record: Record,
  scope: Scope,
  streak: Streak,
  outings: [Outing],
  length: Int,
) {
  require is_the_longest(record, scope, streak, outings) and length >= 0
  claim none_went_past(length, record.is_league_wide, scope, streak, outings)
    == (record.outings.size <= length)

  if record.outings.size > length {
    run_goes_past(
      record.outings,
      other_results(record.holder, scope, streak, outings),
      streak.is_winning,
      length,
    )
  }
}

proof fn run_goes_past(run: [Outing], history: [Outing], is_winning: Bool, length: Int) {
  require is_run_in(run, history, is_winning) and 0 <= length < run.size
  claim not has_none_longer(history, history.size, is_winning, length)
}
