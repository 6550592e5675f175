// What the page tests share: results to start from, steps to take, and ways to read the page.
import json
import test_tabs { BrowserTab, css, open_blank_tab, open_tab, role, wait }
import ./rules/fixtures { all_series, csv_file, series_on }
import ./rules/logbook { Logbook }
import ./rules/series { NameKind, Series }
import ./rules/spreadsheet

// Results, written as rules/fixtures.tests reads them

pub const three_nil = "Owls Foxes bo5 W:Ann/Bo W:Ann/Bo W:Ann/Bo"
pub const three_straight = "Owls have won 3 straight games."

// The Owls have won four straight games, and the Foxes have lost four, but not the same four.
pub const season: List<Str> = [
  "Foxes Elk bo5 W:Bo/Cy W:Bo/Cy W:Bo/Cy",
  "Owls Elk bo5 L:Ann/Cy L:Ann/Cy L:Ann/Cy",
  "Foxes Owls bo3 W:Bo/Ann W:Bo/Ann",
  "Owls Elk bo3 W@Reef:Ann/Cy W:Ann/Cy",
  "Foxes Elk bo5 W:Bo/Cy L@Reef:Bo/Cy L:Bo/Cy",
  "Owls Foxes bo3 W:Ann/Bo W:Ann/Bo",
]

pub const drought = "Foxes have lost 4 straight games."
pub const streak = "Owls have won 4 straight games."

// Opening the page

// A first visit, which has the sample league.
pub fn open_sample(address: Str = "/") -> BrowserTab {
  tab = open_tab(address)
  wait(1s)
  tab
}

// Opens the page with these results already logged, in place of the sample league.
pub fn open_with(lines: [Str], address: Str = "/") -> BrowserTab {
  tab = open_blank_tab()
  tab.store(:local, "has-visited", "true")
  tab.visit(address)
  for series in all_series(lines) {
    tab.store_file("series/{series.id}", json.encode(series).bytes)
  }

  tab.reload()
  wait(1s)
  tab
}

// The desk has these results, and these teams in a best-of-five.
pub fn open_match(lines: [Str], blue: Str, red: Str) -> BrowserTab {
  tab = open_with(lines)
  pick(tab, blue, red)
  tab.click("Bo5")
  tab
}

// On any screen

pub const screens: List<Str> = ["Match desk", "Cue sheet", "Results", "On air"]

pub fn go_to(tab: BrowserTab, screen: Str) { tab.click(css("nav a", text: screen)) }

pub fn remove_sample(tab: BrowserTab) {
  tab.click("Start my own log")
  tab.click(role(:button, "Remove"))
  wait(1s)
}

// The names and the series that the page warns of.
pub fn warnings(tab: BrowserTab) -> List<Text> { tab.texts(css(".alert.warning li")) }

pub fn toasts(tab: BrowserTab) -> List<Text> { tab.texts(css(".toast > :first-child")) }

// Presses Undo on the toast at this position, counting from the newest.
pub fn undo(tab: BrowserTab, position: Int = 1) {
  tab.click(css(".toast:nth-of-type({position}) button", text: "Undo"))
  wait(500ms)
}

// The match desk

// A box doesn't offer the other side's team, so that takes a swap.
pub fn pick(tab: BrowserTab, blue: Str, red: Str) {
  go_to(tab, "Match desk")
  if tab.value("Red team") == blue { tab.click("Swap sides") } else { tab.type("Blue team", blue) }
  tab.type("Red team", red)
}

pub fn teams_shown(tab: BrowserTab) -> List<Text> {
  [tab.value("Blue team"), tab.value("Red team")]
}

pub table DeskBox | selector: Str {
  blue_players    | "[data-side=blue]"
  red_players     | "[data-side=red]"
  arenas          | ":not([data-side])"
}

pub fn picked(tab: BrowserTab, box: DeskBox) -> List<Text> {
  names_in(tab, "aside .names{box.selector}")
}

// Takes a player or an arena out of its box.
pub fn unpick(tab: BrowserTab, name: Str) { tab.click(css(".chip-remove[aria-label*='{name}']")) }

fn names_in(tab: BrowserTab, selector: Str) -> List<Text> {
  tab.texts(css("{selector} .chip")).map(chip => chip.replace(" ×", ""))
}

// Facts, cues and airings

pub fn sentences(tab: BrowserTab) -> List<Text> { tab.texts(css(".sentence")) }

pub fn follow_up(tab: BrowserTab, sentence: Str) -> Text {
  at = sentences(tab).find_where(it => it == sentence) else panic("this isn't shown: {sentence}")
  tab.texts(css(".follow-up"))[at]
}

// The page takes no second airing until a double click would be over.
pub fn mark_used(tab: BrowserTab, sentence: Str) {
  tab.click("Mark used: {sentence}")
  wait(1s)
}

pub fn cue_and_use(tab: BrowserTab, sentence: Str) {
  tab.click("Add to sheet: {sentence}")
  mark_used(tab, sentence)

  // The offer to undo that has gone by then.
  wait(10s)
}

pub fn cues(tab: BrowserTab) -> List<Text> { tab.texts(css(".cue")) }

pub fn used(tab: BrowserTab) -> List<Text> { tab.texts(css(".used .sentence")) }

pub fn copy_sheet(tab: BrowserTab) -> Text {
  go_to(tab, "Cue sheet")
  tab.click("Copy as text")
  tab.copied() else panic("nothing was copied")
}

pub fn first_cue_copied(tab: BrowserTab) -> Text { copy_sheet(tab).lines()[2] }

// What the On air screen lists, newest first.
pub fn aired(tab: BrowserTab) -> List<Text> {
  go_to(tab, "On air")
  tab.texts(css("tbody td:first-child"))
}

// Logging and importing results

// Logs one more series from another tab, on this day of January 2026.
pub fn log_elsewhere(tab: BrowserTab, day: Int, line: Str) {
  save_unchecked(tab, "s{day}", day, line)
}

// Saves a series as a tab would that hadn't yet heard of the others.
pub fn save_unchecked(tab: BrowserTab, id: Str, day: Int, line: Str) {
  tab.store_file("series/{id}", json.encode(Series { ..series_on(day, line), id }).bytes)
  wait(1s)
}

// Types in one of the form's fields, and leaves it.
pub fn fill_in(tab: BrowserTab, field: Str, text: Str) {
  tab.type(field, text)
  tab.press("tab")
}

// Every lineup in the form, from game 1's blue side on.
pub fn players_in_form(tab: BrowserTab) -> List<Text> { names_in(tab, "dialog") }

pub fn problems(tab: BrowserTab) -> List<Text> { tab.texts(css("form [role=alert]")) }

pub fn import_file(tab: BrowserTab, contents: [u8]) {
  tab.add_file("old.csv", "text/csv", contents)
  tab.type(css("input[type=file]"), "old.csv")
  wait(1s)
}

pub fn import_rows(tab: BrowserTab, rows: [Str]) { import_file(tab, csv_file(rows)) }

// Imports a file that has these series, each on its day of January 2026.
pub fn import_series(tab: BrowserTab, dated: [(Int, Str)]) {
  go_to(tab, "Results")
  import_file(tab, spreadsheet.write(Logbook(dated.map(((day, line)) => series_on(day, line)))))
}

// When each series on the Results screen began, newest first.
pub fn times_listed(tab: BrowserTab) -> List<Text> { tab.texts(css("tbody td:first-child")) }

// Each series' blue team and red team on the Results screen, newest first.
pub fn teams_listed(tab: BrowserTab) -> List<Text> {
  tab.texts(css("[aria-label=Results] tbody :is(td:nth-child(2), td:nth-child(4))"))
}

// Renaming

pub fn fill_in_rename(tab: BrowserTab, kind: NameKind, current: Str, typed: Str) {
  go_to(tab, "Results")
  tab.click(css("header button", text: "Rename or merge"))
  tab.click(css("form .segmented button:nth-child({Int(kind) + 1})"))
  fill_in(tab, "Current name", current)
  tab.type("New name", typed)
}

pub fn rename(tab: BrowserTab, kind: NameKind, current: Str, typed: Str) {
  fill_in_rename(tab, kind, current, typed)
  tab.click("Rename")
  wait(500ms)
}

pub fn merge(tab: BrowserTab, kind: NameKind, current: Str, typed: Str) {
  rename(tab, kind, current, typed)
  tab.click("Merge")
  wait(500ms)
}

pub fn former_names(tab: BrowserTab) -> List<Text> {
  go_to(tab, "Results")
  tab.texts(css("[aria-label='Former names'] li span"))
}
