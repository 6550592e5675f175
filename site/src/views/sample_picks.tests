// What becomes of the desk's picks when she starts her own log.
import json
import test_tabs
import ../page_steps {
  DeskBox, go_to, import_series, log_elsewhere, open_sample, open_with, picked, remove_sample,
  rename, save_unchecked, sentences, three_nil, unpick,
}
import ../rules/setup { Setup }

with test_tabs

test "arenas that were picked in the sample league don't hide her own" {
  tab = open_sample()
  unpick(tab, "Salt Flats")
  remove_sample(tab)
  import_series(tab, [
    (1, "Owls Foxes bo7 W:Ann/Bo W:Ann/Bo W:Ann/Bo W:Ann/Bo"),
    (2, "Owls Foxes bo1 L@Reef:Ann/Bo"),
  ])

  go_to(tab, "Match desk")
  expect picked(tab, :arenas) == ["Dune", "Reef"]
  expect sentences(tab).has("Owls have won 4 straight games on Dune.")
}

test "players who were picked for a renamed sample team don't hide her own team's" {
  tab = open_sample()
  rename(tab, :team, "Seoul Magpies", "Owls")
  go_to(tab, "Match desk")
  unpick(tab, "Mint")
  remove_sample(tab)
  import_series(tab, [(1, three_nil)])
  go_to(tab, "Match desk")
  expect tab.value("Blue team") == "Owls" and picked(tab, :blue_players) == ["Ann"]
}

// A name may be in the sample league, in her own series, or in both.
data Pick { has_made_up: Bool, has_hers: Bool, has_shared: Bool }

fn Pick.among(self, made_up: Text, hers: Text, shared: Text) -> List<Text> {
  [(@has_made_up, made_up), (@has_hers, hers), (@has_shared, shared)]
    .filter(it => it.0)
    .map(it => it.1)
}

test "each box keeps the picks that her own series have, or else follows the log" (
  blue: Pick?,
  red: Pick?,
  arenas: Pick?,
  has_own_series: Bool,
) {
  set_time_limit(120s)
  tab = open_with([])
  sample = "Seoul_Magpies Incheon_Gulls bo3 W@Salt_Flats:Mint,Ann/Gale,Bo W:Mint,Ann/Gale,Bo"
  save_unchecked(tab, "sample-1", 1, sample)
  if has_own_series {
    log_elsewhere(tab, 2, "Owls Foxes bo3 W@Cove:Al,Ann/Bea,Bo W:Al,Ann/Bea,Bo")
  }

  var setup = Setup { arenas: arenas.map(it => it.among("Salt Flats", "Cove", "Dune")) }
  if blue is some(it) { setup.lineups["Owls"] = it.among("Mint", "Al", "Ann") }
  if red is some(it) { setup.lineups["Foxes"] = it.among("Gale", "Bea", "Bo") }
  tab.store(:local, "setup", json.encode(setup))
  remove_sample(tab)

  // Only a box that follows the log gains this series' last name.
  log_elsewhere(tab, 3, "Owls Foxes bo5 W@Cove:Al,Ann,Eve/Bea,Bo,Kit W:Ann/Bo W@Reef:Ann/Bo")
  for (box, picks, logged) in [
    (DeskBox.blue_players, setup.lineups.get("Owls"), ["Al", "Ann", "Eve"]),
    (DeskBox.red_players, setup.lineups.get("Foxes"), ["Bea", "Bo", "Kit"]),
    (DeskBox.arenas, setup.arenas, ["Cove", "Dune", "Reef"]),
  ] {
    hers = logged.filter(name => has_own_series and (picks else []).has(name))
    expect picked(tab, box).join(" ")
      == if hers.is_empty() { logged.join(" ") } else { hers.join(" ") }
  }
}
