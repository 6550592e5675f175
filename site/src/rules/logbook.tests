import time
import ./fixtures { log_of, series_on }

test "series are ordered by when they were played, and not by when they were logged" {
  evening = series_on(2, "Owls Foxes bo1 W")
  noon = Series { ..evening, id: "z", starts_at: time.TimeOfDay.of(12, 0, 0) else panic("a time") }
  log = Logbook([series_on(10, "Owls Foxes bo1 W"), evening, noon, series_on(1, "Owls Elk bo1 L")])
  expect log.series.map(one => one.id) == ["s1", "z", "s2", "s10"]
}

test "each name is listed once, whatever its case does to the alphabet" {
  log = log_of(["Owls elk bo3 W@Reef:Cy/ann L@Dune:Cy/Bo", "Foxes Owls bo1 W@Reef"])
  expect log.teams() == ["elk", "Foxes", "Owls"]
  expect log.arenas() == ["Dune", "Reef"]
  expect log.players() == ["ann", "Bo", "Cy"]
  expect log.game_count() == 3
}

test "a player who has moved is on the new team's roster alone" {
  log = log_of(["Owls Foxes bo1 W:Ann,Al/Bo", "Elk Foxes bo1 W:Al/Bo"])
  expect log.roster("Owls") == ["Ann"]
  expect log.roster("Elk") == ["Al"]
}

test "a player who has missed ten series is off the roster" {
  lines = ["Owls Foxes bo1 W:Al/Bo"] + List.filled(10, "Owls Foxes bo1 W:Ann/Bo")
  expect log_of(lines[..10]).roster("Owls") == ["Al", "Ann"]
  expect log_of(lines).roster("Owls") == ["Ann"]
}
