import ./fixtures { labels, log_of, owls_and_foxes }
import ./scope { Scope }

fn found(lines: [Str]) -> List<Fact> {
  log = log_of(lines)
  search(log, owls_and_foxes(log))
}

fn scopes(facts: [Fact]) -> List<Scope> { facts.map(fact => fact.scope) }

const owls_games = Scope { subject: :team("Owls"), unit: :games }

test "a streak starts after the last result that went the other way" {
  facts = found(["Owls Elk bo3 W L W", "Elk Owls bo3 L L"])
  expect scopes(facts) == [owls_games]
  expect labels(facts[0].support()) == ["s1.3 W", "s2.1 W", "s2.2 W"]
}

test "a loss elsewhere doesn't break a streak on one arena" {
  facts = found(["Owls Elk bo3 W@Reef L W@Reef", "Owls Elk bo3 W@Reef W@Reef", "Owls Elk bo1 L"])
  on_reef = Scope { ..owls_games, conditions: [:on_arena("Reef")] }
  expect scopes(facts).has(on_reef) and not scopes(facts).has(owls_games)
}

test "three sweeps are one fact, however many ways there are to say it" {
  facts = found(List.filled(3, "Owls Foxes bo3 W:Ann/Bo W:Ann/Bo"))
  expect scopes(facts) == [owls_games]
}

test "a streak of series survives a lost game" {
  facts = found(List.filled(3, "Owls Elk bo3 L W W") + ["Owls Elk bo3 L"])
  series = facts.filter(fact => fact.scope.unit == :series)
  expect scopes(series) == [Scope { subject: :team("Owls"), unit: :series }]
  expect labels(series[0].support()) == ["s1 W", "s2 W", "s3 W"]
}

test "an empty log has nothing to say" { expect found([]).is_empty() }
