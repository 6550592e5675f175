// What the page makes of a name that's spaced in two ways.
import test_tabs { BrowserTab, css, role }
import ../page_steps {
  go_to, import_file, import_rows, log_elsewhere, open_with, picked, sentences, warnings,
}
import ../rules/fixtures { log_of }
import ../rules/spreadsheet

with test_tabs

const hanwha: List<Str> = [
  "한화생명 Foxes bo3 W@Reef:Ann/Bo W@Reef:Ann/Bo",
  "한화생명 Elk bo3 W@Reef:Ann/Cy W@Reef:Ann/Cy",
  "한화_생명 Elk bo3 L@Reef:Ann/Cy L@Reef:Ann/Cy",
  "한화생명 Foxes bo3 W@Reef:Ann/Bo W@Reef:Ann/Bo",
]

fn teams(tab: BrowserTab) -> List<Text> { tab.texts(css("[data-side=blue] option")) }

test "a file that spaces a team in two ways has one team, and its loss ends the streak" {
  file = spreadsheet.write(log_of(hanwha))
  tab = open_with([], address: "/results")
  import_file(tab, file)
  import_file(tab, file.replace("한화생명", "한화 생명"))
  expect tab.is_visible("Added 0 series, and left out 4 already in the log.")
  go_to(tab, "Match desk")
  expect teams(tab) == ["Elk", "Foxes", "한화생명"] and warnings(tab).is_empty()
  expect not sentences(tab).any(it => it.starts_with("한화생명") and it.contains("straight games"))
}

test "the form offers a name that's typed without its spaces, and saves the log's spelling" {
  tab = open_with(["Owls Foxes bo1 W@Frost_Gate:Show_Maker/Bo"])
  tab.click("Log this match's result")
  tab.type("Game 1 Arena", "FrostGate")
  expect tab.is_visible(role(:option, "Frost Gate"))
  tab.press("escape")
  tab.click("Owls won game 1")
  tab.click("Save")
  expect picked(tab, :arenas) == ["Frost Gate"]
}

test "a log that was saved with two spellings warns of them, until the rarer one is saved again" {
  tab = open_with(hanwha)
  expect warnings(tab) == ["The team “한화 생명” and “한화생명”"]
  go_to(tab, "Results")
  expect tab.is_visible("4 series, 8 games")
  tab.click("Edit 한화 생명 vs Elk, 3 Jan 2026 17:00")
  tab.click("Save")
  go_to(tab, "Match desk")
  expect teams(tab) == ["Elk", "Foxes", "한화생명"] and warnings(tab).is_empty()
}

test "a saved series opens even if its two sides are now one name" {
  tab = open_with(
    ["KT_Rolster ktrolster bo3 W@Frost_Gate:Show_Maker/ShowMaker W@FrostGate:Show_Maker/Bo"],
    address: "/results",
  )

  expect tab.is_visible("1 series, 2 games")
  expect warnings(tab) == [
    "The team “KT Rolster” and “ktrolster”",
    "The player “Show Maker” and “ShowMaker”",
    "The arena “Frost Gate” and “FrostGate”",
  ]
}

test "Undo doesn't bring back a second spelling" {
  tab = open_with([hanwha[2]], address: "/results")
  tab.click("Delete 한화 생명 vs Elk, 1 Jan 2026 17:00")
  log_elsewhere(tab, 2, hanwha[0])
  tab.click("Undo")
  go_to(tab, "Match desk")
  expect teams(tab) == ["Elk", "Foxes", "한화생명"]
}

test "Undo doesn't double-book a team that has been spaced another way" {
  tab = open_with([hanwha[2]], address: "/results")
  tab.click("Delete 한화 생명 vs Elk, 1 Jan 2026 17:00")
  import_file(tab, spreadsheet.write(log_of([hanwha[0]])))
  tab.click("Undo")
  expect tab.is_visible("Another series has been logged in its place.")
}

test "a loss that's pasted in with an invisible character in each name still ends the streak" {
  tab = open_with(hanwha[..2], address: "/results")
  pasted = "한화생명\u{200b} Foxes bo1 L@\u{200e}Reef:Ann\u{3164}/Bo"
  import_file(tab, spreadsheet.write(log_of(hanwha[..2] + [pasted])))
  go_to(tab, "Match desk")
  expect teams(tab) == ["Elk", "Foxes", "한화생명"] and warnings(tab).is_empty()
  expect not sentences(tab).any(it => it.contains("won 4 straight"))
}

test "a log that was saved with an invisible character in a name warns of it, and shows where" {
  tab = open_with([hanwha[0], "한화\u{200b}생명 Elk bo1 L@Reef:Ann/Cy"])
  expect warnings(tab) == ["The team “한화□생명” and “한화생명”"]
}

test "a file that has commas between its players counts the loss for each of them" {
  tab = open_with(hanwha[..2], address: "/results")
  import_rows(tab, ["2026-01-03,17:00,한화생명,Elk,1,1,Reef,Elk,\"Ann, Al\",Cy"])
  go_to(tab, "Match desk")
  expect not sentences(tab).has("Ann has won 4 straight games.")
  expect picked(tab, :blue_players) == ["Al", "Ann"]
}
