// What the desk makes of each format. Every game here is on Reef, and each team fields one player.
import test_tabs { BrowserTab, css }
import ../page_steps { open_with, sentences }

with test_tabs

// The Owls' series against a team, as in owls_play("Elk", "bo3", "LWW").
fn owls_play(team: Str, format: Str, results: Str) -> Text {
  var line = "Owls {team} {format}"
  for result in results.chars {
    line.add(" {result}@Reef:Ann/{if team == "Elk" { "Cy" } else { "Bo" }}")
  }

  line
}

fn desk_before(format: Str, lines: [Text]) -> BrowserTab {
  tab = open_with(lines.map(line => line[..]))
  tab.click(format)
  tab
}

test "lost best-of-ones aren't series that were lost after game 1, or deciding games" {
  lines = List.filled(3, owls_play("Elk", "bo1", "L")) + [owls_play("Foxes", "bo1", "W")]
  expect sentences(desk_before("Bo3", lines)) == [
    "Foxes have never played a game against Owls in best-of-threes.",
    "Foxes have never played a deciding game against Owls.",
  ]
}

test "a best-of-one doesn't end a run of comebacks, though it's still an opening game" {
  lines = List.filled(3, owls_play("Elk", "bo3", "LWW")) + [owls_play("Foxes", "bo1", "L")]
  tab = desk_before("Bo5", lines)
  expect sentences(tab).has("Owls have lost 4 straight opening games.")
  tab.type("Find a fact", "after losing")
  expect sentences(tab) == ["Owls have won 3 straight series after losing game 1."]
  expect tab.texts(css(".follow-up")) == ["There's no such loss on record."]
}

test "a best-of-one doesn't end a run of deciding games" {
  lines = List.filled(4, owls_play("Elk", "bo3", "WLW")) + [owls_play("Foxes", "bo1", "L")]
  tab = desk_before("Bo3", lines)
  tab.type("Find a fact", "straight deciding")
  expect sentences(tab) == ["Owls have won 4 straight deciding games."]
  tab.click("See the 4 games")
  expect tab.texts(css(".evidence tbody tr"))
    == [4, 3, 2, 1].map(day => "{day} {day} Jan 2026 Elk Won game 3 Reef Ann vs Cy")
}
