// Steps that the page tests share.
import json
import test_tabs { BrowserTab, css, open_blank_tab, role, wait }
import ./rules/fixtures { all_series, csv_file, series_on }
import ./rules/logbook { Logbook }
import ./rules/series { NameKind, Series }
import ./rules/spreadsheet

// Opens the page with these results already logged, in place of the sample league.
pub fn open_with(lines: [Str], address: Str = "/") -> BrowserTab {
  tab = open_blank_tab()
  tab.store(:local, "has-visited", "true")
  tab.visit(address)
  for series in all_series(lines) {
    tab.store_file("series/{series.id}", json.encode(series).bytes)
  }

  tab.reload()
  wait(1s)
  tab
}

// Logs one more series from another tab, on this day of January 2026.
pub fn log_elsewhere(tab: BrowserTab, day: Int, line: Str) {
  tab.store_file("series/s{day}", json.encode(series_on(day, line)).bytes)
  wait(1s)
}

// Saves a series as a tab would that hadn't yet heard of the others.
pub fn save_unchecked(tab: BrowserTab, id: Str, day: Int, line: Str) {
  tab.store_file("series/{id}", json.encode(Series { ..series_on(day, line), id }).bytes)
  wait(1s)
}

pub fn import_file(tab: BrowserTab, contents: [u8]) {
  tab.add_file("old.csv", "text/csv", contents)
  tab.type(css("input[type=file]"), "old.csv")
  wait(1s)
}

pub fn import_rows(tab: BrowserTab, rows: [Str]) { import_file(tab, csv_file(rows)) }

// Imports a file that has these series, each on its day of January 2026.
pub fn import_series(tab: BrowserTab, dated: [(Int, Str)]) {
  go_to(tab, "Results")
  import_file(tab, spreadsheet.write(Logbook(dated.map(((day, line)) => series_on(day, line)))))
}

pub fn remove_sample(tab: BrowserTab) {
  tab.click("Start my own log")
  tab.click(role(:button, "Remove"))
  wait(1s)
}

pub fn go_to(tab: BrowserTab, screen: Str) { tab.click(css("nav a", text: screen)) }

pub fn teams_shown(tab: BrowserTab) -> List<Text> {
  [tab.value("Blue team"), tab.value("Red team")]
}

// A box doesn't offer the other side's team, so that takes a swap.
pub fn pick(tab: BrowserTab, blue: Str, red: Str) {
  go_to(tab, "Match desk")
  if tab.value("Red team") == blue { tab.click("Swap sides") } else { tab.type("Blue team", blue) }
  tab.type("Red team", red)
}

// The desk has these results, and these teams in a best-of-five.
pub fn open_match(lines: [Str], blue: Str, red: Str) -> BrowserTab {
  tab = open_with(lines)
  pick(tab, blue, red)
  tab.click("Bo5")
  tab
}

pub fn cue_and_use(tab: BrowserTab, sentence: Str) {
  tab.click("Add to sheet: {sentence}")
  tab.click("Mark used: {sentence}")

  // The offer to undo that has gone by then.
  wait(11s)
}

pub fn cues(tab: BrowserTab) -> List<Text> { tab.texts(css(".cue")) }

pub fn used(tab: BrowserTab) -> List<Text> { tab.texts(css(".used .sentence")) }

// Presses Undo on the toast at this position, counting from the newest.
pub fn undo(tab: BrowserTab, position: Int = 1) {
  tab.click(css(".toast:nth-of-type({position}) button", text: "Undo"))
  wait(500ms)
}

pub fn toasts(tab: BrowserTab) -> List<Text> { tab.texts(css(".toast > :first-child")) }

pub fn fill_in_rename(tab: BrowserTab, kind: NameKind, picked: Str, typed: Str) {
  go_to(tab, "Results")
  tab.click(css("header button", text: "Rename or merge"))
  tab.click(css("form .segmented button:nth-child({Int(kind) + 1})"))
  tab.type("Current name", picked)
  tab.press("tab")
  tab.type("New name", typed)
}

pub fn rename(tab: BrowserTab, kind: NameKind, picked: Str, typed: Str) {
  fill_in_rename(tab, kind, picked, typed)
  tab.click("Rename")
  wait(500ms)
}

pub fn merge(tab: BrowserTab, kind: NameKind, picked: Str, typed: Str) {
  rename(tab, kind, picked, typed)
  tab.click("Merge")
  wait(500ms)
}

pub fn former_names(tab: BrowserTab) -> List<Text> {
  go_to(tab, "Results")
  tab.texts(css("[aria-label='Former names'] li span"))
}

pub fn problems(tab: BrowserTab) -> List<Text> { tab.texts(css("form [role=alert]")) }

// Each series' blue team and red team on the Results screen, newest first.
pub fn teams_listed(tab: BrowserTab) -> List<Text> {
  tab.texts(css("[aria-label=Results] tbody :is(td:nth-child(2), td:nth-child(4))"))
}

pub const drought = "Foxes have lost 4 straight games."
pub const streak = "Owls have won 4 straight games."

pub fn sentences(tab: BrowserTab) -> List<Text> { tab.texts(css(".sentence")) }

pub fn follow_up(tab: BrowserTab, sentence: Str) -> Text {
  at = sentences(tab).find_where(it => it == sentence) else panic("this isn't shown: {sentence}")
  tab.texts(css(".follow-up"))[at]
}

pub fn first_cue_copied(tab: BrowserTab) -> Text {
  tab.click("Copy as text")
  (tab.copied() else panic("nothing was copied")).lines()[2]
}

pub const three_nil = "Owls Foxes bo5 W:Ann/Bo W:Ann/Bo W:Ann/Bo"

// The Owls have won four straight games, and the Foxes have lost four, but not the same four.
pub const season: List<Str> = [
  "Foxes Elk bo5 W:Bo/Cy W:Bo/Cy W:Bo/Cy",
  "Owls Elk bo5 L:Ann/Cy L:Ann/Cy L:Ann/Cy",
  "Foxes Owls bo3 W:Bo/Ann W:Bo/Ann",
  "Owls Elk bo3 W@Reef:Ann/Cy W:Ann/Cy",
  "Foxes Elk bo5 W:Bo/Cy L@Reef:Bo/Cy L:Bo/Cy",
  "Owls Foxes bo3 W:Ann/Bo W:Ann/Bo",
]
