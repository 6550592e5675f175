import ../rules/fact { facts_under }
import ../rules/fixtures { log_of }
import ../rules/outing { all_outings }
import ../rules/scope { Subject }

const owls = Subject.team("Owls")

fn said(
  lines: [Str],
  subject: Subject,
  unit: Unit,
  conditions: List<Condition> = [],
) -> List<Text> {
  (scope, outings) = (Scope { subject, unit, conditions }, all_outings(log_of(lines)))
  facts = facts_under(scope, scope.history(outings), outings, _ => 1)
  facts.map(fact => "{line(fact).sentence()} {line(fact).follow_up}")
}

test "a streak is told with its conditions, and with how it began" {
  lines = ["Owls Foxes bo1 L@Reef"] + List.filled(5, "Owls Foxes bo3 W@Reef:Ann,Al/Bo L W:Ann/Bo")
  expect said(lines, owls, :games, [:against("Foxes"), :on_arena("Reef")]) == [
    "Owls have won 5 straight games against Foxes on Reef. The last such loss was on 1 Jan 2026.",
  ]
  expect said(lines, :player("Bo"), :games, [:in_decider, :facing("Ann")])
    == ["Bo has lost 5 straight deciding games facing Ann. There's no such win on record."]
  expect said(lines, :player("Al"), :games, [:in_opener, :alongside("Ann")])
    == ["Al has won 5 straight opening games alongside Ann. There's no such loss on record."]
  expect said(lines, owls, :series, [:best_of(:three), :after_winning_opener]) == [
    "Owls have won 5 straight best-of-three series after winning game 1. There's no such loss on record.",
  ]
}

test "a record is about to be equaled, about to be passed, or passed" {
  start = List.filled(5, "Owls Elk bo1 W") + ["Owls Elk bo1 L"]
  expect said(start + List.filled(4, "Owls Elk bo1 W"), owls, :games) == [
    "Owls have won 4 straight games. One more would equal the league's longest streak: 5, by Owls.",
  ]
  expect said(start + List.filled(5, "Owls Elk bo1 W"), :team("Elk"), :series, [:against("Owls")])
    == [
      "Elk have lost 5 straight series against Owls. One more would pass their longest such drought: 5.",
    ]
  expect said(start + List.filled(6, "Owls Elk bo1 W"), owls, :games, [:best_of(:one)]) == [
    "Owls have won 6 straight games in best-of-ones. That has passed their previous longest such streak: 5.",
  ]
}

test "a milestone says how far there is to go" {
  lines = List.filled(12, "Owls Elk bo3 W:Ann/Cy L:Ann/Cy W:Al/Cy")
  expect said(lines, owls, :games) == ["Owls are 1 away from 25 game wins. The count stands at 24."]
  expect said(lines, :player("Ann"), :games, [:on_arena("Dune")])
    == ["Ann is 1 away from 25 games played on Dune. The count stands at 24."]
}

test "a first says what has never happened" {
  scope = Scope { subject: owls, unit: :games, conditions: [:against("Foxes"), :in_decider] }
  expect line(Fact { scope, finding: :first }).sentence()
    == "Owls have never played a deciding game against Foxes."
}
