import test_tabs { BrowserTab, css, open_tab, wait }
import ../page_steps {
  cue_and_use, cues, former_names, go_to, log_elsewhere, merge, open_match, pick, rename,
  teams_listed, undo, used,
}

with test_tabs

const league: List<Str> = [
  "Owls Elk bo3 W:Ann/Cy W:Ann/Cy",
  "Nova Foxes bo5 W:Ann/Bo W:Ann/Bo W:Ann/Bo",
]

const said = "Nova have won 3 straight games."

const refused =
  "That can't be undone, since the results, airings, cues, picks or former names have changed."

fn teams_after_reload(tab: BrowserTab) -> List<Text> {
  tab.visit("/results")
  wait(1s)
  teams_listed(tab)
}

test "Undo parts two histories, and puts back each one's airings and cues" {
  tab = open_match(league, "Owls", "Foxes")
  meeting = "Foxes have never played a game against Owls."
  cue_and_use(tab, meeting)
  pick(tab, "Nova", "Foxes")
  cue_and_use(tab, said)
  merge(tab, :team, "Owls", "nova")
  go_to(tab, "Match desk")
  expect cues(tab) == ["Nova have won 5 straight games."]
  tab.click("Bo5")
  undo(tab)
  expect cues(tab) == [said] and used(tab) == [said] and tab.count(css(".lapsed")) == 0
  pick(tab, "Owls", "Foxes")
  expect cues(tab) == [meeting] and used(tab).has(meeting)
  expect teams_after_reload(tab) == ["Nova", "Foxes", "Owls", "Elk"]
    and former_names(tab).is_empty()
}

type Change = result | airing | cue | format | another_rename | forgetting

test "Undo is refused once any tab has changed something" {
  tab = open_match(league, "Nova", "Foxes")
  merge(tab, :team, "Owls", "Nova")
  booth = open_tab("/")
  wait(1s)
  match each(Change.result, :airing, :cue, :format, :another_rename, :forgetting) {
    :result => log_elsewhere(booth, 3, "Elk Yaks bo1 W:Cy/Di")
    :airing => booth.click("Mark used: Nova have won 5 straight games.")
    :cue => booth.click("Add to sheet: Nova have won 5 straight games.")
    :format => booth.click("Bo7")
    :another_rename => rename(booth, :arena, "Dune", "Reef")
    :forgetting => tab.click("Forget the team name Owls")
  }

  wait(1s)
  undo(tab)
  expect tab.is_visible(refused) and not teams_after_reload(tab).has("Owls")
}

test "Undo is refused if the tab slept through a change to the picks" {
  tab = open_match(league, "Nova", "Foxes")
  merge(tab, :team, "Owls", "Nova")
  tab.store(:local, "setup", none, is_heard: false)
  undo(tab)
  expect tab.is_visible(refused)
}

test "two renames are undone in turn, the later one first" {
  tab = open_match(league, "Nova", "Foxes")
  rename(tab, :team, "Owls", "Bats")
  rename(tab, :team, "Bats", "Cats")
  undo(tab)
  expect teams_listed(tab)[2] == "Bats"
  undo(tab)
  expect teams_after_reload(tab)[2] == "Owls"
}

test "Undo needs no room on the device" {
  tab = open_match(league, "Nova", "Foxes")
  rename(tab, :team, "Owls", "Bats")
  tab.set_storage_full(true)
  undo(tab)
  expect teams_listed(tab)[2] == "Owls" and teams_after_reload(tab)[2] == "Owls"
}
