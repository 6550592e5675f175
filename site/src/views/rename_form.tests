import test_tabs { BrowserTab, css, open_tab, wait }
import ../page_steps {
  fill_in_rename, go_to, log_elsewhere, merge, open_with, problems, rename, save_unchecked,
  sentences, teams_listed, three_nil, warnings,
}
import ../rules/series { NameKind }

with test_tabs

fn exported(tab: BrowserTab) -> List<Text> {
  tab.click("Export CSV")
  files = tab.downloads()
  files[files.size - 1].text().lines()[1..].map(line => "{line.trim()}")
}

test "a renamed team has its new name in both languages, in other tabs and after a reload" {
  tab = open_with([three_nil])
  booth = open_tab("/")
  rename(tab, :team, "Owls", "Nova")
  expect tab.is_visible("Renamed Owls to Nova.") and tab.count(css("form")) == 0
  expect sentences(booth)[0] == "Nova have won 3 straight games."
  booth.click("Sentences in Korean")
  expect sentences(booth)[0] == "Nova, 세트 3연승 중입니다."
  tab.reload()
  wait(1s)
  expect teams_listed(tab) == ["Nova", "Foxes"]
}

test "a rename that's refused gives its reason, and changes nothing" {
  tab = open_with([three_nil], address: "/results")
  save_unchecked(tab, "t1", 1, "Elk Yaks bo1 W:Cy/Di")
  before = exported(tab)
  at_once = "that began different series at the same moment: Owls vs Foxes, and Elk vs Yaks, 1 Jan 2026 17:00."
  for (kind, picked, typed, why) in [
    (
      NameKind.team,
      "Owls",
      "Foxes",
      "This would join two teams that have met: Owls vs Foxes, 1 Jan 2026 17:00.",
    ),
    (:team, "Owls", "Elk", "This would join two teams {at_once}"),
    (
      :player,
      "Ann",
      "Bo",
      "This would join two players who were in one game: Owls vs Foxes, 1 Jan 2026 17:00.",
    ),
    (:player, "Ann", "Cy", "This would join two players {at_once}"),
    (:player, "Ann", "A;B", "A player's name can't have a comma or a semicolon in it."),
    (:player, "Ann", " ", "Type the new name."),
  ] {
    rename(tab, kind, picked, typed)
    expect problems(tab) == [why]
    tab.click("Cancel")
  }

  expect exported(tab) == before
  fill_in_rename(tab, :arena, "Dune", "Owls")
  expect tab.texts(css("output")) == ["2 series have the name Dune."]
  tab.click("Rename")
  wait(1s)
  expect tab.is_visible("Renamed Dune to Owls.")
    and exported(tab) == before.map(row => row.replace("Dune", "Owls"))
}

test "an old log's spellings are joined by a rename, and a mistyped player by a merge" {
  tab = open_with([
    "Owls Elk bo3 W:Ann/Cy W:Ann/Cy",
    "owls Elk bo1 L:Ann/Cy",
    "Owls Foxes bo3 W:Ann/Bo W:Anne/Bo",
  ])

  expect sentences(tab).has("Owls have won 4 straight games.") and tab.count(css(".alert")) == 1
  fill_in_rename(tab, :team, "Owls", "OWLS")
  expect tab.texts(css("output")) == ["3 series have the name Owls."]
  tab.click("Rename")
  wait(1s)
  go_to(tab, "Match desk")
  expect not sentences(tab).any(it => it.contains("4 straight")) and tab.count(css(".alert")) == 0
  merge(tab, :player, "Anne", "Ann")
  expect exported(tab) == [
    "2026-01-01,17:00,OWLS,Elk,3,1,Dune,OWLS,Ann,Cy",
    "2026-01-01,17:00,OWLS,Elk,3,2,Dune,OWLS,Ann,Cy",
    "2026-01-02,17:00,OWLS,Elk,1,1,Dune,Elk,Ann,Cy",
    "2026-01-03,17:00,OWLS,Foxes,3,1,Dune,OWLS,Ann,Bo",
    "2026-01-03,17:00,OWLS,Foxes,3,2,Dune,OWLS,Ann,Bo",
  ]
}

test "a merge waits for her answer, and is checked again against what another tab has logged" {
  tab = open_with([three_nil, "Nova Elk bo1 W:Ann/Cy"])
  rename(tab, :team, "Owls", "nova")
  expect tab.is_visible("Merge Owls into Nova?")
  tab.click(css(".confirm button", text: "Cancel"))
  expect teams_listed(tab) == ["Nova", "Elk", "Owls", "Foxes"]
  tab.click("Rename")
  log_elsewhere(tab, 3, "Owls Nova bo1 W:Ann/Di")
  tab.click("Merge")
  wait(1s)
  expect problems(tab)
    == ["This would join two teams that have met: Owls vs Nova, 3 Jan 2026 17:00."]
}

test "a rename that can't be saved doesn't happen, and can be tried again" {
  tab = open_with([three_nil])
  tab.set_storage_full(true)
  rename(tab, :team, "Owls", "Nova")
  expect problems(tab) == ["This browser couldn't save it, so nothing was renamed."]
  expect teams_listed(tab) == ["Owls", "Foxes"]
  (is_full, name) = each((true, "Owls"), (false, "Nova"))
  tab.set_storage_full(is_full)
  tab.click("Rename")
  wait(2s)
  expect teams_listed(tab) == [name, "Foxes"]
  tab.reload()
  wait(1s)
  expect teams_listed(tab) == [name, "Foxes"]
}

test "a series that a tab saves before it has heard of the rename is renamed too" {
  tab = open_with([three_nil])
  rename(tab, :team, "Owls", "Nova")
  log_elsewhere(tab, 2, "Owls Elk bo1 W:Ann/Cy")
  expect teams_listed(tab) == ["Nova", "Elk", "Nova", "Foxes"]
}

test "a series against a newcomer with the new name, saved at the same instant, is kept and warned of" {
  tab = open_with([three_nil])
  rename(tab, :team, "Owls", "Nova")
  log_elsewhere(tab, 2, "Owls Nova bo1 W:Ann/Cy")
  expect teams_listed(tab) == ["Owls", "Nova", "Nova", "Foxes"]
  expect warnings(tab) == ["The team “Owls” and “Nova”"]
}

test "two tabs that rename at once end up with the same log" {
  (desk, booth) = (open_with([three_nil]), open_tab("/"))
  wait(1s)
  fill_in_rename(desk, :team, "Owls", "Nova")
  fill_in_rename(booth, :player, "Ann", "Zoe")
  for tab in [desk, booth] { tab.click("Rename") }
  wait(1s)
  for tab in [desk, booth] {
    expect exported(tab)[0] == "2026-01-01,17:00,Nova,Foxes,5,1,Dune,Nova,Zoe,Bo"
  }
}
