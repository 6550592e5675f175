// What the page makes of two series that someone begins at the same moment.
import test_tabs { open_tab, wait }
import ../page_steps {
  fill_in, go_to, import_rows, open_with, problems, save_unchecked, season, warnings,
}

with test_tabs

test "a team that two tabs have double-booked is warned of, until a time is corrected" {
  tab = open_with(season)
  expect warnings(tab).is_empty()
  save_unchecked(tab, "t", 4, "Foxes Owls bo1 W:Bo/Al")
  expect warnings(tab) == ["Owls, 4 Jan 2026 17:00: Owls vs Elk, and Foxes vs Owls"]
  go_to(tab, "Results")
  expect tab.is_visible("7 series, 16 games")
  tab.click("Edit Foxes vs Owls, 4 Jan 2026 17:00")
  tab.type("Start", "20:00")
  tab.click("Save")
  expect warnings(tab).is_empty()
}

test "a player who's imported in two series at once is warned of, and other series aren't" {
  tab = open_with(["Owls Foxes bo3 W:Al/Bo W:Ann/Bo"], address: "/results")
  import_rows(tab, ["2026-01-01,17:00,Bats,Cats,1,1,Dune,Bats,Di,Ed"])
  expect tab.is_visible("2 series, 3 games") and warnings(tab).is_empty()
  import_rows(tab, ["2026-01-01,17:00,Elk,Yaks,1,1,Dune,Elk,Cy,ann"])
  expect warnings(tab).size == 1 and warnings(tab)[0].starts_with("Ann, 1 Jan 2026 17:00: ")
}

test "only the first few of many clashes are listed" {
  tab = open_with(season)
  for at, line in season { save_unchecked(tab, "t{at}", at + 1, line) }
  expect warnings(tab).size == 6 and warnings(tab)[5] == "and 1 more"
}

test "of two tabs that have the same match typed in, the second to save is refused" {
  desk = open_with(season)
  booth = open_tab("/")
  wait(1s)
  for tab in [desk, booth] {
    tab.click("Log this match's result")
    fill_in(tab, "Game 1 Arena", "Dune")
    tab.click("Owls won game 1")
  }

  for tab in [desk, booth] { tab.click("Save") }
  wait(1s)
  expect problems(booth) == ["Owls already have a series at that date and time."]
  go_to(desk, "Results")
  expect desk.is_visible("7 series, 16 games") and warnings(desk).is_empty()
}

test "deleting the wrong one of two series that clash can be undone" {
  tab = open_with(season, address: "/results")
  save_unchecked(tab, "t", 4, "Foxes Owls bo1 W:Bo/Al")
  tab.click("Delete Owls vs Elk, 4 Jan 2026 17:00")
  tab.click("Undo")
  expect tab.is_visible("7 series, 16 games")
  expect warnings(tab) == ["Owls, 4 Jan 2026 17:00: Owls vs Elk, and Foxes vs Owls"]
}
