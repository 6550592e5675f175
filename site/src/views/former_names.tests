import test_tabs { css, wait }
import ../page_steps {
  cue_and_use, cues, fill_in, former_names, go_to, import_file, import_rows, merge, open_match,
  open_with, players_in_form, problems, rename, sentences, teams_listed, three_nil, three_straight,
  toasts, used,
}

with test_tabs

const league: List<Str> = [three_nil, "Elk Yaks bo1 W:Cy/Di"]

test "each former name is listed with the current one, through later renames and merges" {
  set_time_limit(120s)
  tab = open_with(league)
  rename(tab, :team, "Foxes", "FOXES")
  expect former_names(tab).is_empty()
  rename(tab, :player, "Ann", "Nova")
  rename(tab, :team, "Owls", "Nova")
  rename(tab, :team, "Nova", "Apex")
  expect former_names(tab) == ["Owls is now Apex", "Nova is now Apex", "Ann is now Nova"]
  merge(tab, :team, "owls", "Elk")
  rename(tab, :team, "Elk", "ELK")
  expect former_names(tab)
    == ["Owls is now ELK", "Nova is now ELK", "Apex is now ELK", "Ann is now Nova"]
}

test "a name can go back to its own former name, with its cue and its airing" {
  tab = open_match(league, "Owls", "Foxes")
  cue_and_use(tab, three_straight)
  rename(tab, :team, "Owls", "Nova")
  rename(tab, :team, "Nova", "Owls")
  expect former_names(tab) == ["Nova is now Owls"]
  go_to(tab, "Match desk")
  expect cues(tab) == [three_straight] and used(tab) == [three_straight]
}

test "another's former name is refused until it's forgotten, which changes nothing else" {
  tab = open_match(league, "Owls", "Foxes")
  cue_and_use(tab, three_straight)
  rename(tab, :team, "Owls", "Apex")
  rename(tab, :team, "Elk", "ow ls")
  expect problems(tab) == ["Owls is a former name of Apex. Forget it first, if it's now another's."]
  tab.click("Cancel")
  tab.click("Forget the team name Owls")
  rename(tab, :team, "Elk", "Owls")
  tab.reload()
  wait(1s)
  expect teams_listed(tab) == ["Owls", "Yaks", "Apex", "Foxes"]
    and former_names(tab) == ["Elk is now Owls"]
  go_to(tab, "Match desk")
  expect cues(tab) == ["Apex have won 3 straight games."] and used(tab) == cues(tab)
}

test "a double click forgets one name" {
  tab = open_with(league)
  rename(tab, :team, "Owls", "Nova")
  rename(tab, :team, "Elk", "Bats")
  wait(11s)
  tab.double_click(css("[aria-label='Former names'] li:first-child button"))
  expect former_names(tab) == ["Elk is now Bats"]
}

test "an old backup adds nothing twice, and a former name in the form means the current one" {
  set_time_limit(120s)
  tab = open_match(league[..1], "Owls", "Foxes")
  go_to(tab, "Results")
  tab.click("Export CSV")
  rename(tab, :team, "Owls", "Nova")
  rename(tab, :team, "Nova", "Apex")
  wait(11s)
  import_file(tab, tab.downloads()[0].body)
  expect toasts(tab)
    == ["Took Owls for Apex.", "Added 0 series, and left out 1 already in the log."]
  wait(11s)

  tab.click("Log a series")
  for (field, text) in [
    ("Blue side", "owls"), ("Red side", "Elk"), ("Game 1 Arena", "Dune"), ("Date", "2026-01-02"),
  ] {
    fill_in(tab, field, text)
  }

  tab.type("Game 1 Elk players", "Cy")
  tab.press("enter")
  tab.click("Bo1")
  tab.click("owls won game 1")
  expect players_in_form(tab) == ["Ann", "Cy"]
  expect tab.is_visible("A former name means the current one, so this takes Owls for Apex.")
  tab.click("Save")
  expect toasts(tab) == ["Took Owls for Apex.", "Saved Apex 1–0 Elk."]
  wait(11s)

  rename(tab, :team, "Elk", "Owls")
  expect problems(tab)[0].contains("Apex")
  tab.click("Cancel")
  tab.click("Forget the team name Owls")
  rename(tab, :team, "Elk", "Owls")
  expect teams_listed(tab) == ["Apex", "Owls", "Apex", "Foxes"]
  go_to(tab, "Match desk")
  expect sentences(tab).has("Apex have won 4 straight games.")
}

test "a former name is known among the players in a quoted cell" {
  tab = open_with(["Owls Foxes bo1 W:Ann,Al/Bo"])
  rename(tab, :player, "Ann", "Zoe")
  wait(11s)
  import_rows(tab, [`2026-01-01,17:00,Owls,Foxes,1,1,Dune,Owls,"Al, ann",Bo`])
  expect toasts(tab) == ["Took Ann for Zoe.", "Added 0 series, and left out 1 already in the log."]
}

test "a newcomer that's imported under a forgotten name keeps it" {
  tab = open_with(league[..1])
  rename(tab, :team, "Owls", "Nova")
  tab.click("Forget the team name Owls")
  import_rows(tab, ["2026-01-02,17:00,Owls,Elk,1,1,Dune,Owls,Di,Cy"])
  tab.reload()
  wait(1s)
  expect teams_listed(tab) == ["Owls", "Elk", "Nova", "Foxes"]
}
