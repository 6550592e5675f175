import ./fixtures { labels, log_of, owls_and_foxes }
import ./scope { Scope }

fn all_found(lines: [Str]) -> List<Fact> {
  log = log_of(lines)
  search(log, owls_and_foxes(log))
}

fn streaks(lines: [Str]) -> List<Fact> {
  all_found(lines).filter(fact => fact.finding is :streak(_, _))
}

fn firsts(lines: [Str]) -> List<Scope> {
  scopes(all_found(lines).filter(fact => fact.finding is :first))
}

// Such as "wins 23/25".
fn milestones(lines: [Str]) -> List<Text> {
  all_found(lines).filter_map(fact => {
    :milestone(milestone) = fact.finding else return none
    "{fact.scope.unit.name} {milestone.tally.name} {milestone.outings.size}/{milestone.target}"
  })
}

fn scopes(facts: [Fact]) -> List<Scope> { facts.map(fact => fact.scope) }

const owls_games = Scope { subject: :team("Owls"), unit: :games }

test "a streak starts after the last result that went the other way" {
  facts = streaks(["Owls Elk bo3 W L W", "Elk Owls bo3 L L"])
  expect scopes(facts) == [owls_games]
  expect labels(facts[0].support()) == ["s1.3 W", "s2.1 W", "s2.2 W"]
}

test "a loss elsewhere doesn't break a streak on one arena" {
  facts = streaks(["Owls Elk bo3 W@Reef L W@Reef", "Owls Elk bo3 W@Reef W@Reef", "Owls Elk bo1 L"])
  on_reef = Scope { ..owls_games, conditions: [:on_arena("Reef")] }
  expect scopes(facts).has(on_reef) and not scopes(facts).has(owls_games)
}

test "three sweeps are one fact, however many ways there are to say it" {
  facts = streaks(List.filled(3, "Owls Foxes bo3 W:Ann/Bo W:Ann/Bo"))
  expect scopes(facts) == [owls_games]
}

test "a streak of series survives a lost game" {
  facts = streaks(List.filled(3, "Owls Elk bo3 L W W") + ["Owls Elk bo3 L"])
  series = facts.filter(fact => fact.scope.unit == :series)
  expect scopes(series) == [Scope { subject: :team("Owls"), unit: :series }]
  expect labels(series[0].support()) == ["s1 W", "s2 W", "s3 W"]
}

test "a milestone is offered once this match could bring it" {
  lines = ["Owls Elk bo7 L L L L"] + List.filled(11, "Owls Elk bo3 W L W")
  expect milestones(lines).is_empty()
  expect milestones(lines + ["Owls Elk bo1 W"]) == ["games wins 23/25"]
}

test "series and games reach their milestones separately" {
  expect milestones(List.filled(12, "Owls Elk bo3 W L W") + List.filled(12, "Owls Elk bo3 L L"))
    == ["games wins 24/25", "series appearances 24/25"]
}

test "teams that have never met make one first, and not one for each arena and player" {
  expect firsts(["Owls Elk bo1 W:Ann/Cy", "Foxes Elk bo1 W:Bo/Cy"])
    == [Scope { subject: :team("Foxes"), unit: :games, conditions: [:against("Owls")] }]
}

test "each first is told at its simplest" {
  found = firsts([
    "Owls Foxes bo3 W:Ann/Bo L:Ann/Bo W:Al/Bea",
    "Owls Elk bo3 W@Reef:Abe/Cy W@Mesa:Ann/Cy",
    "Foxes Elk bo1 W@Reef:Bo/Cy",
  ])

  expect found.map(scope => (scope.subject, scope.conditions)) == [
    (:team("Foxes"), [:on_arena("Mesa")]),
    (:team("Foxes"), [:against("Owls"), :on_arena("Reef")]),
    (:player("Abe"), [:against("Foxes")]),
    (:player("Bea"), [:facing("Ann")]),
    (:player("Bo"), [:facing("Al")]),
  ]
}

test "an empty log has only a first meeting" {
  expect all_found([]).map(fact => fact.finding) == [:first]
}

test "an arena comes up once in a match, so its milestone has to be one away" {
  // The one win keeps a drought from resting on the same games, and so taking the milestone's
  // place.
  lines = ["Owls Elk bo1 W@Reef"]
    + List.filled(22, "Owls Elk bo1 L@Reef")
    + List.filled(5, "Owls Elk bo1 L")
  expect milestones(lines).is_empty()
  expect milestones(lines + ["Owls Elk bo1 W@Reef"]) == ["games appearances 24/25"]
}
