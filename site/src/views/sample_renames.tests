// The made-up league is still made up after a rename.
import test_tabs { css, wait }
import ../page_steps {
  aired, copy_sheet, cues, former_names, go_to, import_file, log_elsewhere, mark_used, merge,
  open_sample, picked, remove_sample, rename, sentences, teams_listed, unpick,
}

with test_tabs

test "a renamed sample team keeps its facts and cues, and goes with its former name" {
  set_time_limit(120s)
  tab = open_sample()
  tab.click("Start with the top five")
  rename(tab, :team, "Seoul Magpies", "Seoul Tigers")
  go_to(tab, "Match desk")
  first = "Seoul Tigers have won 14 straight games against Incheon Gulls."
  expect tab.is_visible("All 65") and cues(tab).size == 5 and cues(tab)[0] == first
  expect sentences(tab)[0] == first and tab.texts(css(".rarity b"))[0] == "74"
  expect copy_sheet(tab).lines()[..3] == [
    "Seoul Tigers vs Incheon Gulls",
    "",
    "Warning: these facts may be false. This is a made-up league.",
  ]
  remove_sample(tab)
  expect former_names(tab).is_empty() and tab.is_visible("0 series, 0 games")
  go_to(tab, "Match desk")
  tab.click("Load the sample league")
  expect tab.value("Blue team") == "Seoul Magpies" and tab.count(css(".alert")) == 0
}

test "a renamed series is still made up when it has been edited, or has come back from a backup" {
  set_time_limit(120s)
  tab = open_sample()
  rename(tab, :team, "Seoul Magpies", "Seoul Tigers")
  rename(tab, :arena, "Frost Gate", "Dune")
  tab.click("Forget the team name Seoul Magpies")
  tab.click("Edit Seoul Tigers vs Incheon Gulls, 19 Dec 2026 17:00")
  tab.click("Save")
  tab.click("Export CSV")
  remove_sample(tab)
  expect tab.is_visible("0 series, 0 games")
  import_file(tab, tab.downloads()[0].body)
  expect tab.is_visible("186 series, 497 games")
  remove_sample(tab)
  expect tab.is_visible("0 series, 0 games")
}

test "starting her own log keeps her own series and former names, whatever was merged" {
  set_time_limit(120s)
  tab = open_sample()
  log_elsewhere(tab, 1, "Owls Foxes bo1 W:Ann/Bo")
  rename(tab, :team, "Owls", "Nova")
  merge(tab, :team, "Seoul Magpies", "Nova")
  rename(tab, :player, "Rook", "Bishop")
  merge(tab, :player, "Bo", "Pado")
  remove_sample(tab)
  expect former_names(tab) == ["Owls is now Nova", "Bo is now Pado"]
    and teams_listed(tab) == ["Nova", "Foxes"]
}

test "thinking better of starting her own log leaves its series, names, airings and picks" {
  set_time_limit(120s)
  said = "Seoul Magpies have won 8 straight games."
  tab = open_sample()
  unpick(tab, "Salt Flats")
  mark_used(tab, said)
  rename(tab, :player, "Rook", "Bishop")
  tab.click("Start my own log")
  tab.click("Cancel")
  wait(1s)
  expect former_names(tab) == ["Rook is now Bishop"] and tab.is_visible("186 series, 497 games")
  expect aired(tab) == [said]
  go_to(tab, "Match desk")
  expect picked(tab, :arenas)
    == ["Ashen Ridge", "Bamboo Maze", "Frost Gate", "Moon Palace", "Neon Harbor"]
}
