// How unusual a fact is. Each is reckoned as a chance of one in so many, and earns ten points each
// time that those odds double.
import ./fact { Fact }
import ./outing { Outing }
import ./scope { Condition, Scope }

// How a subject has done overall, in one unit.
pub data Form { played: Size, won: Size }

pub fn form_in(history: [Outing]) -> Form {
  Form { played: history.size, won: history.count(outing => outing.is_won()) }
}

pub type Reason =
  | long_run(one_in: F64, chance_each: F64)
  | round_number(target: Int)
  | long_wait(games: Size)
  | first_match
  | record(is_league_wide: Bool)
  | narrowed(Condition)
  | one_player

pub fn Reason.points(self) -> Int {
  match self {
    :long_run(one_in, _) => points_for(one_in)
    :round_number(target) => points_for(F64(target))
    :long_wait(games) => points_for(F64(games) + 1.0)
    :first_match => 40
    :record(is_league_wide) => if is_league_wide { 30 } else { 15 }

    // The more places that are searched, the less surprising it is to find something. There's
    // only one opponent to try, but there are many arenas and players.
    :narrowed(:against(_)) => -5
    :narrowed(_) => -20
    :one_player => -15
  }
}

fn points_for(one_in: F64) -> Int { (10.0 * one_in.log2()).round().to_int_clamped(0, 999) }

// `form` is the subject's, under no conditions.
pub fn reasons(fact: Fact, form: Form) -> List<Reason> {
  var all = List<Reason>()
  match fact.finding {
    :streak(streak, record) => {
      to_win = chance_to_win(fact.scope, form)
      chance = if streak.is_winning { to_win } else { 1.0 - to_win }
      all.push(:long_run((1.0 / chance).pow(F64(streak.outings.size)), chance))
      if record is some(held) { all.push(:record(held.is_league_wide)) }
    }
    :milestone(milestone) => all.push(:round_number(milestone.target))
    :first => {
      all.push(:long_wait(form.played))
      if fact.scope.subject is :team(_) and fact.scope.conditions is [:against(_)] {
        all.push(:first_match)
      }
    }
  }

  for condition in fact.scope.conditions { all.push(:narrowed(condition)) }
  if fact.scope.subject is :player(_) { all.push(:one_player) }
  all
}

// A strong team's streak is less of a surprise than a weak team's. Two made-up wins and two losses
// keep a short history from looking like a certainty.
fn chance_to_win(scope: Scope, form: Form) -> F64 {
  usual = (F64(form.won) + 2.0) / (F64(form.played) + 4.0)

  // Losing the opener roughly halves a side's chance in the series.
  if scope.conditions.has(:after_losing_opener) { return usual / 2.0 }
  if scope.conditions.has(:after_winning_opener) { return 1.0 - (1.0 - usual) / 2.0 }
  usual
}
