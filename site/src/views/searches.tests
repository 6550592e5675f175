// Every search finds a name however it's spaced, in the log or as typed.
import json
import test_tabs { BrowserTab, css, wait }
import unicode
import ../page_steps { cue_and_use, go_to, open_with, rename, sentences, three_nil }
import ../rules/fixtures { Style, all_series }
import ../rules/series { NameKind }

with test_tabs

fn facts_found(tab: BrowserTab, typed: Str) -> List<Text> {
  go_to(tab, "Match desk")
  tab.type("Find a fact", typed)
  sentences(tab)
}

fn rows_found(tab: BrowserTab, screen: Str, typed: Str) -> Int {
  go_to(tab, screen)
  tab.type("Search", typed)
  wait(1s)
  expect tab.value("Search") == typed
  tab.count(css("tbody button[aria-label^=Edit], tbody button[aria-label^=Forget]"))
}

test "a team is found with or without its space" {
  (logged, typed) = each(("한화 생명", "한화생명"), ("한화생명", "한화 생명"))
  streak = "{logged} have won 3 straight games."
  tab = open_with(["{logged.replace(" ", "_")} Foxes bo5 W:Ann/Bo W:Ann/Bo W:Ann/Bo"])
  tab.click("Bo5")
  tab.click("Mark used: {streak}")
  expect facts_found(tab, typed).has(streak) and facts_found(tab, "Yaks").is_empty()
  for screen in ["Results", "On air"] {
    expect rows_found(tab, screen, typed) == 1 and rows_found(tab, screen, "Yaks") == 0
  }
}

test "Results finds a team that's typed without its space" {
  tab = open_with(["한화_생명 Foxes bo1 W:Ann/Bo", "Owls Foxes bo1 W:Al/Bo"])
  expect rows_found(tab, "Results", "한화생명") == 1
  expect tab.texts(css(".winner")) == ["한화 생명"]
}

// The desk has facts that name each of these, and others that don't.
const league: List<Str> = [
  "Bats Cats bo1 W:Di/Ed",
  "Owls Elk bo1 W@Reef:Ann/Cy",
  "Foxes Owls bo1 W:Bo/Al",
]

table name_in_league(kind: NameKind) -> Str {
  :team   => "Owls"
  :player => "Ann"
  :arena  => "Reef"
}

test "every search finds a name however it was logged and however it's typed" (
  kind: NameKind,
  as_logged: Style,
  as_typed: Style,
  is_decomposed: Bool,
) {
  set_time_limit(120s)
  name = "émile한화"
  logged = as_logged.write(name)
  typed = if is_decomposed { unicode.nfd(as_typed.write(name)) } else { as_typed.write(name) }
  tab = open_with([])
  for series in all_series(league) {
    saved = json.encode(series).replace(json.quote(name_in_league(kind)), json.quote(logged))
    tab.store_file("series/{series.id}", saved.bytes)
  }

  wait(1s)
  about_it = sentences(tab).filter(sentence => sentence.contains("화"))
  expect not about_it.is_empty() and facts_found(tab, typed) == about_it
  tab.click(css(".fact:first-child [aria-label^=Mark]"))
  expect rows_found(tab, "Results", typed) == if kind == :team { 2 } else { 1 }
  expect rows_found(tab, "On air", typed) == 1
}

test "Results still finds rows by several words, in any order and from any column" {
  tab = open_with(["한화_생명 Foxes bo1 W@Reef:Ann/Bo", "한화_생명 Elk bo3 W:Ann/Cy"])
  for typed in ["foxes 한화생명", "reef 한화", "2026-01-02", "bo3 ann"] {
    expect rows_found(tab, "Results", typed) == 1
  }

  expect rows_found(tab, "Results", "한화생명 Yaks") == 0
  tab.click("Reset")
  expect tab.value("Search") == "" and tab.count(css("tbody .when")) == 2
}

test "every search finds a renamed name by its current name and by each former one" {
  set_time_limit(120s)
  kind = each(NameKind.team, :player, :arena)
  tab = open_with(league)
  tab.type("Find a fact", name_in_league(kind))
  cue_and_use(tab, sentences(tab)[0])
  rename(tab, kind, name_in_league(kind), "한화 생명")
  rename(tab, kind, "한화 생명", "Nova")
  about_it = facts_found(tab, "Nova")
  expect not about_it.is_empty()
  for typed in ["Nova", name_in_league(kind), "한화생명"] {
    expect facts_found(tab, typed) == about_it
    expect rows_found(tab, "Results", typed) == if kind == :team { 2 } else { 1 }
    expect rows_found(tab, "On air", typed) == 1
  }
}

test "a former name finds only its own bearer, and nothing once it's forgotten" {
  tab = open_with(["Bats Cats bo1 W@Nova:Di/Ed", three_nil])
  rename(tab, :team, "Owls", "Nova")
  expect rows_found(tab, "Results", "Nova") == 2 and rows_found(tab, "Results", "Owls") == 1
  expect facts_found(tab, "owls have won") == ["Nova have won 3 straight games."]
  expect not facts_found(tab, "Owls").has("Foxes have never played a game on Nova.")
  expect facts_found(tab, "Nova").has("Foxes have never played a game on Nova.")
  go_to(tab, "Results")
  tab.click("Forget the team name Owls")
  expect rows_found(tab, "Results", "Owls") == 0 and facts_found(tab, "Owls").is_empty()
}

test "a field for names offers the current one for a former one" {
  tab = open_with(league)
  rename(tab, :player, "Cy", "Zoe")
  go_to(tab, "Match desk")
  tab.type("Owls players", "c y")
  expect tab.texts(css("[role=option]")) == ["Zoe"]
}
