// What the desk makes of each format. Every game here is on Reef, and each team fields one player.
import test_tabs { BrowserTab, css }
import ../page_steps { open_with, sentences }

with test_tabs

// The Owls' series against a team, as in owls_play("Elk", "bo3", "LWW").
fn owls_play(team: Str, format: Str, results: Str) -> Text {
  var line = "Owls {team} {format}"
  for result in results.chars {
    line.add(" {result}@Reef:Ann/{if team == "Elk" { "Cy" } else { "Bo" }}")
  }

  line
}

fn desk_before(format: Str, lines: [Text]) -> BrowserTab {
  tab = open_with(lines.map(line => line[..]))
  tab.click(format)
  tab
}

test "lost best-of-ones aren't series that were lost after game 1, or deciding games" {
  lines = List.filled(3, owls_play("Elk", "bo1", "L")) + [owls_play("Foxes", "bo1", "W")]
  expect sentences(desk_before("Bo3", lines)) == [
    "Foxes have never played a game against Owls in best-of-threes.",
    "Foxes have never played a deciding game against Owls.",
  ]
}

test "a best-of-one doesn't end a run of comebacks, though it's still an opening game" {
  lines = List.filled(3, owls_play("Elk", "bo3", "LWW")) + [owls_play("Foxes", "bo1", "L")]
  tab = desk_before("Bo5", lines)
  expect sentences(tab).has("Owls have lost 4 straight opening games.")
  tab.type("Find a fact", "after losing")
  expect sentences(tab) == ["Owls have won 3 straight series after losing game 1."]
  expect tab.texts(css(".follow-up")) == ["There's no such loss on record."]
}

test "a best-of-one doesn't end a run of deciding games" {
  lines = List.filled(4, owls_play("Elk", "bo3", "WLW")) + [owls_play("Foxes", "bo1", "L")]
  tab = desk_before("Bo3", lines)
  tab.type("Find a fact", "straight deciding")
  expect sentences(tab) == ["Owls have won 4 straight deciding games."]
  tab.click("See the 4 games")
  expect tab.texts(css(".evidence tbody tr"))
    == [4, 3, 2, 1].map(day => "{day} {day} Jan 2026 Elk Won game 3 Reef Ann vs Cy")
}

// The Owls win and lose in turn against the Elk, and then lose to the Foxes.
fn best_of_ones(against_elk: Size) -> List<Text> {
  List.filled_by(against_elk, at => owls_play("Elk", "bo1", if at % 2 == 0 { "W" } else { "L" }))
    + [owls_play("Foxes", "bo1", "L")]
}

fn milestones(tab: BrowserTab) -> List<Text> { tab.texts(css("[data-kind=milestone] .sentence")) }

test "a 50th game is offered if it could be game 3" {
  tab = desk_before("Bo3", best_of_ones(46))
  expect milestones(tab).has("Owls are 3 away from 50 games played.")
  expect tab.is_visible("The count stands at 47.")
  tab.click("Bo1")
  expect milestones(tab).is_empty()
}

test "games played reach as far as the last game, and wins as far as the last win" {
  tab = desk_before("Bo5", best_of_ones(44))
  expect milestones(tab)
    == ["Owls are 5 away from 50 games played.", "Owls are 3 away from 25 game wins."]
  tab.click("Bo3")
  expect milestones(tab).is_empty()
}

test "a milestone that's seven away is drawn with all seven steps" {
  tab = desk_before("Bo7", best_of_ones(42))
  tab.type("Find a fact", "games played")
  expect sentences(tab) == ["Owls are 7 away from 50 games played."]
  expect tab.texts(css(".step:not(.next)")) == ["43"]
  expect tab.texts(css(".step.next")) == ["44", "45", "46", "47", "48", "49", "50"]
}
