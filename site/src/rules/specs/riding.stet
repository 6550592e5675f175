// What's riding on the match, as a viewer would check it afterwards: by playing the sweep, and
// counting the streak again.
import ../fact { Fact }
import ../matchup { Matchup }
import ../outing { Outing, outings_in }
import ../scope { Scope }
import ../series { Series, Side }
import ../streak { Streak }
import ../sweep { sweep_of }
import ./agenda { is_raised_for }

// The series is the match on the desk, with its picked players in every game, and with the team
// that's `picked` on `side`. That team won every game, or else lost every game.
spec fn is_sweep(series: Series, matchup: Matchup, picked: Side, side: Side, is_won: Bool) -> Bool {
  (us, them) = (matchup.on(picked), matchup.on(picked.other()))
  series.team(side) == us.team
    and series.team(side.other()) == them.team
    and series.best_of == matchup.best_of
    and series.is_finished()
    and every game in series.games {
      (game.winner == side) == is_won
        and game.players(side) == us.players
        and game.players(side.other()) == them.players
        and matchup.arenas.has(game.arena)
    }
}

// Once any such sweep has been added to the results, the streak is just as long as was said.
pub proof fn the_number_comes_true(
  fact: Fact,
  outings: [Outing],
  matchup: Matchup,
  picked: Side,
  series: Frozen<Series>,
  side: Side,
  grown: Streak,
) {
  require fact.is_true(outings)
  require is_raised_for(fact.scope, matchup.on(picked), matchup.on(picked.other()), matchup)
  require is_sweep(series.value, matchup, picked, side, fact.is_winning() == true)
  require grown.is_current_in(
    (outings + outings_in(series)).filter(outing => fact.scope.covers(outing))
  )
  claim if sweep_of(fact, matchup) is some(sweep) {
    grown.outings.size == sweep.length and grown.is_winning == sweep.is_winning
  }

  // A streak that isn't on an arena goes without a number only if the sweep leaves it as it was.
  claim if sweep_of(fact, matchup) is none
      and not is_on_an_arena(fact.scope)
      and fact.finding is :streak(streak, _) {
    grown.outings.size == streak.outings.size
  }

  :streak(streak, _) = fact.finding else return
  if sweep_of(fact, matchup) is none and is_on_an_arena(fact.scope) { return }
  spec history = outings.filter(outing => fact.scope.covers(outing))
  spec added = outings_in(series).filter(outing => fact.scope.covers(outing))
  what_a_sweep_adds(fact, streak, matchup, picked, series, side, outings_in(series))
  streaks_grow(streak, history, added, grown)
}

spec fn is_on_an_arena(scope: Scope) -> Bool { scope.conditions.any(it => it is :on_arena(_)) }

proof fn streaks_grow(streak: Streak, history: [Outing], added: [Outing], grown: Streak) {
  require streak.is_current_in(history) and grown.is_current_in(history + added)
  require every outing in added { outing.is_won() == streak.is_winning }
  claim grown.is_winning == streak.is_winning
  claim grown.outings.size == streak.outings.size + added.size
}

proof fn what_a_sweep_adds(
  fact: Fact,
  streak: Streak,
  matchup: Matchup,
  picked: Side,
  series: Frozen<Series>,
  side: Side,
  played: [Outing],
) {
  require fact.finding is :streak(its, _) and its == streak
  require is_raised_for(fact.scope, matchup.on(picked), matchup.on(picked.other()), matchup)
  require is_sweep(series.value, matchup, picked, side, streak.is_winning)
  require played == outings_in(series)
  require sweep_of(fact, matchup) is not none or not is_on_an_arena(fact.scope)

  spec added = played.filter(outing => fact.scope.covers(outing))
  claim every outing in added { outing.is_won() == streak.is_winning }
  claim streak.outings.size + added.size
    == (sweep_of(fact, matchup)?.length else streak.outings.size)

  // Each game comes once for each side, and then the series does. The scope counts one side's part
  // in a stretch of those.
  sweeps_are_short(series.value, side, streak.is_winning)
  spec games = series.games.size
  prove played.has(Outing { series, side: :red, part: :whole })
  prove played.size == 2 * games + 2
  spec from = if fact.scope.unit == :series { games } else { 0 }
  spec count = (sweep_of(fact, matchup)?.length else streak.outings.size) - streak.outings.size
  prove every at, outing in played {
    fact.scope.covers(outing) == (at % 2 == Int(side == :red) and from <= at / 2 < from + count)
  }

  one_side_has_every_other(
    played,
    outing => fact.scope.covers(outing),
    Int(side == :red),
    from,
    count,
  )
}

proof fn sweeps_are_short(series: Series, side: Side, is_won: Bool) {
  require series.is_finished() and every game in series.games { (game.winner == side) == is_won }
  claim series.games.size == series.best_of.wins_needed
  claim series.is_won_by(side) == is_won
}

proof fn one_side_has_every_other(
  played: [Outing],
  keep: fn(Outing) -> Bool,
  turn: Int,
  from: Int,
  count: Int,
) {
  require 0 <= turn <= 1 and from >= 0 and count >= 0
  require every at, outing in played {
    keep(outing) == (at % 2 == turn and from <= at / 2 < from + count)
  }

  claim played.filter(keep).size == max(0, min(count, (played.size + 1 - turn) / 2 - from))

  if played.size > 0 {
    one_side_has_every_other(played[..played.size - 1], keep, turn, from, count)
  }
}
