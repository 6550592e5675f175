import test_tabs { BrowserTab, css, open_tab, wait }
import ../page_steps {
  cue_and_use, cues, former_names, go_to, log_elsewhere, merge, open_match, open_with, pick,
  players_in_form, rename, save_unchecked, teams_listed, undo, used, warnings,
}

with test_tabs

const league: List<Str> = [
  "Owls Elk bo3 W:Ann/Cy W:Ann/Cy",
  "Nova Foxes bo5 W:Ann/Bo W:Ann/Bo W:Ann/Bo",
]

const said = "Nova have won 3 straight games."

const refused =
  "That can't be undone, since the results, airings, cues, picks or former names have changed."

fn teams_after_reload(tab: BrowserTab) -> List<Text> {
  tab.visit("/results")
  wait(1s)
  teams_listed(tab)
}

test "Undo parts two histories, and puts back each one's airings and cues" {
  tab = open_match(league, "Owls", "Foxes")
  meeting = "Foxes have never played a game against Owls."
  cue_and_use(tab, meeting)
  pick(tab, "Nova", "Foxes")
  cue_and_use(tab, said)
  merge(tab, :team, "Owls", "nova")
  go_to(tab, "Match desk")
  expect cues(tab) == ["Nova have won 5 straight games."]
  tab.click("Bo5")
  undo(tab)
  expect cues(tab) == [said] and used(tab) == [said] and tab.count(css(".lapsed")) == 0
  pick(tab, "Owls", "Foxes")
  expect cues(tab) == [meeting] and used(tab).has(meeting)
  expect teams_after_reload(tab) == ["Nova", "Foxes", "Owls", "Elk"]
    and former_names(tab).is_empty()
}

type Change = result | airing | cue | format | another_rename | forgetting

test "Undo is refused once any tab has changed something" {
  tab = open_match(league, "Nova", "Foxes")
  merge(tab, :team, "Owls", "Nova")
  booth = open_tab("/")
  wait(1s)
  match each(Change.result, :airing, :cue, :format, :another_rename, :forgetting) {
    :result => log_elsewhere(booth, 3, "Elk Yaks bo1 W:Cy/Di")
    :airing => booth.click("Mark used: Nova have won 5 straight games.")
    :cue => booth.click("Add to sheet: Nova have won 5 straight games.")
    :format => booth.click("Bo7")
    :another_rename => rename(booth, :arena, "Dune", "Reef")
    :forgetting => tab.click("Forget the team name Owls")
  }

  wait(1s)
  undo(tab)
  expect tab.is_visible(refused) and not teams_after_reload(tab).has("Owls")
}

test "Undo is refused if the tab slept through a change to the picks" {
  tab = open_match(league, "Nova", "Foxes")
  merge(tab, :team, "Owls", "Nova")
  tab.store(:local, "setup", none, is_heard: false)
  undo(tab)
  expect tab.is_visible(refused)
}

test "two renames are undone in turn, the later one first" {
  tab = open_match(league, "Nova", "Foxes")
  rename(tab, :team, "Owls", "Bats")
  rename(tab, :team, "Bats", "Cats")
  undo(tab)
  expect teams_listed(tab)[2] == "Bats"
  undo(tab)
  expect teams_after_reload(tab)[2] == "Owls"
}

test "Undo needs no room on the device" {
  tab = open_match(league, "Nova", "Foxes")
  rename(tab, :team, "Owls", "Bats")
  tab.set_storage_full(true)
  undo(tab)
  expect teams_listed(tab)[2] == "Owls" and teams_after_reload(tab)[2] == "Owls"
}

test "a deleted series comes back under current names, even if the old ones were forgotten" {
  tab = open_with(league + ["owls Yaks bo1 W@Reef:Ann/Di"], address: "/results")
  tab.click("Delete owls vs Yaks, 3 Jan 2026 17:00")
  rename(tab, :team, "Owls", "Bats")
  rename(tab, :player, "Ann", "Zoe")
  tab.click("Forget the team name Owls")
  undo(tab, position: 3)
  expect teams_after_reload(tab)[..2] == ["Bats", "Yaks"] and tab.count(css(".alert")) == 0
  tab.click("Edit Bats vs Yaks, 3 Jan 2026 17:00")
  expect players_in_form(tab) == ["Zoe", "Di"]
}

test "a deleted series isn't brought back into a clash that a merge has made" {
  tab = open_with(league, address: "/results")
  save_unchecked(tab, "t2", 2, "Owls Yaks bo1 W:Al/Di")
  tab.click("Delete Owls vs Yaks, 2 Jan 2026 17:00")
  merge(tab, :team, "Owls", "Nova")
  undo(tab, position: 2)
  expect tab.is_visible("Another series has been logged in its place.")
  expect teams_listed(tab) == ["Nova", "Foxes", "Nova", "Elk"]
}

test "a deleted series goes back into the clash that it was in, under its new name" {
  tab = open_with(league, address: "/results")
  save_unchecked(tab, "t2", 2, "Nova Yaks bo1 W:Al/Di")
  tab.click("Delete Nova vs Yaks, 2 Jan 2026 17:00")
  rename(tab, :team, "Nova", "Apex")
  undo(tab, position: 2)
  expect teams_listed(tab).count(team => team == "Apex") == 2
}

test "a deleted series whose teams have been merged isn't lost, and the page warns of it" {
  tab = open_with(league + ["Owls Nova bo1 W:Al/Ann"], address: "/results")
  tab.click("Delete Owls vs Nova, 3 Jan 2026 17:00")
  merge(tab, :team, "Owls", "Nova")
  undo(tab, position: 2)
  expect teams_after_reload(tab) == ["Owls", "Nova", "Nova", "Foxes", "Nova", "Elk"]
  expect warnings(tab) == ["The team “Owls” and “Nova”"]
}
