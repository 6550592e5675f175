import ./fixtures { labels, log_of }
import ./outing { all_outings }

fn history(subject: Subject, unit: Unit, conditions: List<Condition>) -> List<Text> {
  log = log_of([
    "Owls Foxes bo3 W@Dune:Ann,Al/Bo L@Reef:Ann/Bo W@Mesa:Al/Bea",
    "Elk Owls bo5 W@Reef:Cy/Ann W@Dune:Cy/Ann W@Reef:Cy/Al",
    "Foxes Owls bo3 L@Reef:Ann/Al",
  ])

  labels(Scope { subject, unit, conditions }.history(all_outings(log)))
}

const owls = Subject.team("Owls")

test "a team's games are found on either side, even in a series that isn't over" {
  expect history(owls, :games, [])
    == ["s1.1 W", "s1.2 L", "s1.3 W", "s2.1 L", "s2.2 L", "s2.3 L", "s3.1 W"]
}

test "a series counts once, and only when it's over" {
  expect history(owls, :series, []) == ["s1 W", "s2 L"]
}

test "a player's games go with them to a new team" {
  expect history(:player("Ann"), :games, []) == ["s1.1 W", "s1.2 L", "s2.1 L", "s2.2 L", "s3.1 L"]
}

test "each condition keeps just its own results" {
  expect history(owls, :games, [:against("Elk")]) == ["s2.1 L", "s2.2 L", "s2.3 L"]
  expect history(owls, :games, [:on_arena("Dune")]) == ["s1.1 W", "s2.2 L"]
  expect history(owls, :games, [:in_opener]) == ["s1.1 W", "s2.1 L", "s3.1 W"]
  expect history(owls, :games, [:in_decider]) == ["s1.3 W"]
  expect history(owls, :games, [:facing("Ann")]) == ["s3.1 W"]
  expect history(:player("Al"), :games, [:alongside("Ann")]) == ["s1.1 W"]
  expect history(owls, :series, [:best_of(:five)]) == ["s2 L"]
  expect history(owls, :series, [:after_winning_opener]) == ["s1 W"]
  expect history(owls, :series, [:after_losing_opener]) == ["s2 L"]
}

test "two conditions both have to hold" {
  expect history(owls, :games, [:against("Foxes"), :on_arena("Reef")]) == ["s1.2 L", "s3.1 W"]
}
