import test_tabs { css, wait }
import ../page_steps {
  cue_and_use, cues, former_names, go_to, merge, open_match, open_with, problems, rename,
  teams_listed, used,
}

with test_tabs

const league: List<Str> = ["Owls Foxes bo5 W:Ann/Bo W:Ann/Bo W:Ann/Bo", "Elk Yaks bo1 W:Cy/Di"]

test "each former name is listed with the current one, through later renames and merges" {
  tab = open_with(league)
  rename(tab, :team, "Foxes", "FOXES")
  expect former_names(tab).is_empty()
  rename(tab, :player, "Ann", "Nova")
  rename(tab, :team, "Owls", "Nova")
  rename(tab, :team, "Nova", "Apex")
  expect former_names(tab) == ["Owls is now Apex", "Nova is now Apex", "Ann is now Nova"]
  merge(tab, :team, "owls", "Elk")
  rename(tab, :team, "Elk", "ELK")
  expect former_names(tab)
    == ["Owls is now ELK", "Nova is now ELK", "Apex is now ELK", "Ann is now Nova"]
}

test "a name can go back to its own former name, with its cue and its airing" {
  said = "Owls have won 3 straight games."
  tab = open_match(league, "Owls", "Foxes")
  cue_and_use(tab, said)
  rename(tab, :team, "Owls", "Nova")
  rename(tab, :team, "Nova", "Owls")
  expect former_names(tab) == ["Nova is now Owls"]
  go_to(tab, "Match desk")
  expect cues(tab) == [said] and used(tab) == [said]
}

test "another's former name is refused until it's forgotten, which changes nothing else" {
  tab = open_match(league, "Owls", "Foxes")
  cue_and_use(tab, "Owls have won 3 straight games.")
  rename(tab, :team, "Owls", "Apex")
  rename(tab, :team, "Elk", "ow ls")
  expect problems(tab) == ["Owls is a former name of Apex. Forget it first, if it's now another's."]
  tab.click("Cancel")
  tab.click("Forget the team name Owls")
  rename(tab, :team, "Elk", "Owls")
  tab.reload()
  wait(1s)
  expect teams_listed(tab) == ["Owls", "Yaks", "Apex", "Foxes"]
    and former_names(tab) == ["Elk is now Owls"]
  go_to(tab, "Match desk")
  expect cues(tab) == ["Apex have won 3 straight games."] and used(tab) == cues(tab)
}

test "a double click forgets one name" {
  tab = open_with(league)
  rename(tab, :team, "Owls", "Nova")
  rename(tab, :team, "Elk", "Bats")
  wait(11s)
  tab.double_click(css("[aria-label='Former names'] li:first-child button"))
  expect former_names(tab) == ["Elk is now Bats"]
}
