import json
import test_tabs { css, open_tab, wait }
import ../page_steps {
  aired, drought, fill_in, go_to, import_file, log_elsewhere, open_sample, open_with, pick,
  remove_sample, season, sentences, streak, teams_shown, three_nil, three_straight, times_listed,
  undo, used,
}
import ../rules/fixtures { series_on }

with test_tabs

test "the log lists each series, newest first, with its score and its winner" {
  tab = open_with(season[3..], address: "/results")
  expect tab.is_visible("3 series, 7 games")
  expect times_listed(tab) == ["3 Jan 2026 17:00", "2 Jan 2026 17:00", "1 Jan 2026 17:00"]
  expect tab.texts(css("tbody td:nth-child(3)")) == ["2–0", "1–2 Unfinished", "2–0"]
  expect tab.texts(css(".winner")) == ["Owls", "Owls"]
  expect tab.texts(css(".game[data-side=red]")) == ["Reef", "Dune"]
}

test "deleting a series changes the facts, and Undo brings it back" {
  tab = open_with(season, address: "/results")
  tab.click("Delete Owls vs Elk, 4 Jan 2026 17:00")
  go_to(tab, "Match desk")
  expect not sentences(tab).has(streak)
  tab.click("Undo")
  expect sentences(tab)[..2] == [drought, streak]
}

test "a picked team that leaves the log gives way on the desk, and Undo brings it back" {
  tab = open_with(["Owls Foxes bo1 W:Ann/Bo", "Owls Elk bo1 W:Ann/Cy", "Elk Yaks bo1 W:Cy/Di"])
  pick(tab, "Owls", "Foxes")
  go_to(tab, "Results")
  tab.click("Delete Owls vs Foxes, 1 Jan 2026 17:00")
  go_to(tab, "Match desk")
  expect teams_shown(tab) == ["Owls", "Yaks"]
  undo(tab)
  expect teams_shown(tab) == ["Owls", "Foxes"]
}

test "a double click deletes one series" {
  tab = open_with(season, address: "/results")
  for _ in 0..2 {
    tab.click(css("tbody tr:first-of-type [aria-label^=Delete]"))
  }

  expect tab.count(css("tbody .when")) == 5
}

test "removing the sample league leaves her own results, and it doesn't come back" {
  own_fact = "Foxes have never played a game against Owls in best-of-threes."
  tab = open_sample()
  tab.click(css(".fact:first-child [aria-label^=Mark]"))
  log_elsewhere(tab, 1, "Owls Foxes bo1 W:Ann/Bo")
  pick(tab, "Owls", "Foxes")
  tab.type("Find a fact", "best-of")
  tab.click("Mark used: {own_fact}")
  remove_sample(tab)
  tab.visit("/results")
  wait(1s)
  expect tab.is_visible("1 series, 1 game") and not tab.is_visible("Start my own log")
  expect aired(tab) == [own_fact]
}

test "the sample league is still known as made up when it comes back from a backup" {
  tab = open_sample(address: "/results")
  log_elsewhere(tab, 1, "Owls Foxes bo1 W:Ann/Bo")
  tab.click("Export CSV")
  remove_sample(tab)
  import_file(tab, tab.downloads()[0].body)
  expect tab.is_visible("Added 186 series, and left out 1 already in the log.")
  remove_sample(tab)
  expect tab.is_visible("1 series, 1 game")
}

test "a sample series that she has typed her own teams over isn't removed with the rest" {
  tab = open_sample(address: "/results")
  tab.click("Edit Seoul Magpies vs Incheon Gulls, 19 Dec 2026 17:00")
  tab.type("Blue side", "Owls")
  fill_in(tab, "Red side", "Foxes")
  tab.click("Save")
  remove_sample(tab)
  expect tab.texts(css(".winner")) == ["Owls"]
}

test "removing the sample league keeps what was said about a team whose name she has mended" {
  tab = open_sample()
  log_elsewhere(tab, 400, "Owlz Foxes bo5 W:Ann/Bo W:Ann/Bo W:Ann/Bo")
  tab.click("Mark used: Owlz have won 3 straight games.")
  log_elsewhere(tab, 400, three_nil)
  remove_sample(tab)
  expect used(tab) == [three_straight]
}

test "an empty log says what to do, and can load the sample league" {
  tab = open_with([])
  expect tab.is_visible("The log is empty")
  tab.click("Load the sample league")
  expect tab.value("Blue team") == "Seoul Magpies"
}

test "an exported log is imported on another computer, and only once" {
  tab = open_with(season, address: "/results")
  expect tab.is_visible(
    "The export holds only results. Importing it won't bring back airings, cue sheets or former names."
  )
  tab.click("Export CSV")
  other = open_tab("/results", browser: "studio")
  wait(1s)
  remove_sample(other)
  import_file(other, tab.downloads()[0].body)
  expect other.is_visible("Added 6 series.")
  import_file(other, tab.downloads()[0].body)
  expect other.is_visible("Added 0 series, and left out 6 already in the log.")
  go_to(other, "Match desk")
  expect sentences(other)[..2] == [drought, streak]
}

test "a file that can't be read adds nothing, and says why" {
  tab = open_with(season, address: "/results")
  import_file(tab, [0xbc, 0xad, 0xbf, 0xef])
  expect tab.has_text(css(".alert"), "That file isn't UTF-8 text.")
  import_file(tab, "team,score\nOwls,2\n")
  expect tab.has_text(css(".alert"), "Nothing was imported.")
    and tab.has_text(css(".alert"), "date")
  expect tab.is_visible("6 series, 15 games")
}

test "Undo doesn't put back a series that has been logged again" {
  tab = open_with(season, address: "/results")
  tab.click("Delete Owls vs Elk, 4 Jan 2026 17:00")
  again = Series { ..series_on(4, season[3]), id: "again" }
  tab.store_file("series/again", json.encode(again).bytes)
  wait(1s)
  tab.click("Undo")
  expect tab.is_visible("Another series has been logged in its place.")
  expect tab.is_visible("6 series, 15 games")
}

test "two records that give the same id are two series, and each is deleted by itself" {
  tab = open_with(["Owls Foxes bo1 W:Ann/Bo"], address: "/results")
  second = Series { ..series_on(2, "Owls Elk bo1 L:Ann/Cy"), id: "s1" }
  tab.store_file("series/copied", json.encode(second).bytes)
  wait(1s)
  expect tab.texts(css(".winner")) == ["Elk", "Owls"]
  tab.click("Delete Owls vs Elk, 2 Jan 2026 17:00")
  expect tab.texts(css(".winner")) == ["Owls"]
}

test "Undo doesn't overwrite a series that has come back with another date" {
  tab = open_with(season, address: "/results")
  tab.click("Delete Owls vs Elk, 4 Jan 2026 17:00")
  moved = Series { ..series_on(9, season[3]), id: "s4" }
  tab.store_file("series/s4", json.encode(moved).bytes)
  wait(1s)
  tab.click("Undo")
  expect tab.is_visible("Another series has been logged in its place.")
  expect times_listed(tab)[0] == "9 Jan 2026 17:00"
}
