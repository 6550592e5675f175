import ./fact { facts_under }
import ./fixtures { log_of, owls_and_foxes, series_on }
import ./outing { Unit, all_outings }
import ./scope { Scope, Subject }
import ./series { BestOf, Series }

const owls = Subject.team("Owls")
const foxes = Subject.team("Foxes")

// The Owls win every game, or every series the hard way.
const sweeps: List<Str> = List.filled(5, "Owls Foxes bo3 W:Ann,Al/Bo W@Reef:Ann,Al/Bo")
const comebacks: List<Str> = List.filled(5, "Owls Foxes bo3 L W W")

// What a sweep would make of the streak under this scope.
fn swept(
  lines: [Str],
  subject: Subject,
  unit: Unit,
  conditions: List<Condition> = [],
  best_of: BestOf = :five,
  arenas: List<Text> = ["Dune", "Reef"],
) -> Int? {
  (log, scope) = (log_of(lines), Scope { subject, unit, conditions })
  outings = all_outings(log)
  [fact] = facts_under(scope, scope.history(outings), outings, _ => 0) else panic("no streak")
  sweep_of(fact, Matchup { ..owls_and_foxes(log), best_of, arenas })?.length
}

test "a sweep adds the wins that take the match to a streak of games" {
  (best_of, length) = each((BestOf.one, 11), (:three, 12), (:five, 13), (:seven, 14))
  expect swept(sweeps, owls, :games, best_of: best_of) == length
  expect swept(sweeps, foxes, :games, [:against("Owls")], best_of: best_of) == length
  expect swept(sweeps, :player("Al"), :games, [:facing("Bo"), :alongside("Ann")], best_of: best_of)
    == length
}

test "a sweep is one series, and has one opening game" {
  expect swept(sweeps, owls, :series) == 6
  expect swept(sweeps, foxes, :series, [:against("Owls"), :best_of(:three)], best_of: :three) == 6
  expect swept(sweeps, owls, :games, [:in_opener]) == 6
  expect swept(sweeps, :player("Bo"), :games, [:facing("Al"), :in_opener]) == 6
}

test "a sweep has no decider, and its game 1 goes the way of the series" {
  expect swept(sweeps, owls, :series, [:after_winning_opener]) == 6
  expect swept(sweeps, foxes, :series, [:after_losing_opener]) == 6
  expect swept(comebacks, owls, :series, [:after_losing_opener]) is none
  expect swept(comebacks, foxes, :series, [:after_winning_opener]) is none
  expect swept(comebacks, owls, :games, [:in_decider]) is none
  expect swept(comebacks, foxes, :games, [:against("Owls"), :in_decider]) is none
}

test "a streak on an arena has a number only before one game with no other arena" {
  on_dune: List<Condition> = [:on_arena("Dune")]
  expect swept(sweeps, owls, :games, on_dune) is none
  expect swept(sweeps, owls, :games, on_dune + [Condition.in_opener]) is none
  expect swept(sweeps, owls, :games, on_dune, arenas: ["Dune"]) is none
  expect swept(sweeps, owls, :games, on_dune, best_of: :one) is none
  expect swept(sweeps, owls, :games, on_dune, best_of: :one, arenas: ["Dune"]) == 6
}

fn is_under_way(log: Logbook) -> Bool { may_be_under_way(owls_and_foxes(log), log) }

test "the match may be under way only while it's both teams' latest series" {
  begun = each("Owls Foxes bo3 W", "Foxes Owls bo7 W L W")
  expect is_under_way(log_of([begun]))
  expect is_under_way(log_of(["Owls Elk bo1 W", begun, "Elk Yaks bo1 W"]))
  for later in ["Owls Elk bo1 W", "Elk Foxes bo3 W", "Owls Foxes bo1 W"] {
    expect not is_under_way(log_of([begun, later]))
  }

  expect not is_under_way(log_of(["Owls Elk bo3 W", "Foxes Yaks bo3 W"]))
  expect not is_under_way(log_of([]))
}

test "a clash doesn't hide a match that may be under way, whichever is listed last" {
  other = Series { ..series_on(1, each("Owls Elk bo1 W", "Owls Foxes bo1 W")), id: each("a", "z") }
  expect is_under_way(Logbook([series_on(1, "Owls Foxes bo3 W"), other]))
}
