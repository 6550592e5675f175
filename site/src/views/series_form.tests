import test_tabs { BrowserTab, css, role, wait }
import ../page_steps {
  fill_in, log_elsewhere, open_with, picked, players_in_form, problems, season, sentences, streak,
}

with test_tabs

fn play(tab: BrowserTab, number: Int, arena: Str, winner: Str) {
  if number > 1 { tab.click("Add game {number}") }
  fill_in(tab, "Game {number} Arena", arena)
  tab.click("{winner} won game {number}")
}

fn add_player(tab: BrowserTab, field: Str, name: Str) {
  tab.type(field, name)
  tab.press("enter")
}

test "a first series is logged from nothing, and is searched at once" {
  tab = open_with([])
  tab.click("Log a series")
  tab.type("Blue side", "서울")
  fill_in(tab, "Red side", "부산")
  tab.click("Bo5")
  add_player(tab, "Game 1 서울 players", "하늘")
  add_player(tab, "Game 1 부산 players", "파도")
  for number in 1..=3 { play(tab, number, "Reef", "부산") }
  expect tab.texts(css("output")) == ["0–3"] and not tab.is_visible("Add game 4")
  tab.click("Save")
  wait(1s)
  tab.reload()
  wait(1s)
  expect sentences(tab)[0] == "부산 have won 3 straight games."
}

test "the desk's match is logged with its last lineups, and a loss ends the streak" {
  tab = open_with(season)
  tab.click("Log this match's result")
  expect players_in_form(tab) == ["Ann", "Bo"]
  play(tab, 1, "dune", "Foxes")
  tab.click("Save")
  expect not sentences(tab).has(streak)
  expect tab.texts(css(".head-to-head dd")) == ["1 : 1", "2 : 3"]
  expect picked(tab, :arenas) == ["Dune", "Reef"]
}

test "an unfinished series is finished later, and stays one series" {
  tab = open_with(season, address: "/results")
  tab.click("Edit Foxes vs Elk, 5 Jan 2026 17:00")
  play(tab, 4, "Reef", "Elk")
  tab.click("Save")
  expect tab.is_visible("6 series, 16 games")
  expect tab.texts(css("tbody td:nth-child(3)"))[1] == "1–3"
}

test "a mistake is explained until it's mended, and nothing is saved" {
  tab = open_with(season, address: "/results")
  tab.click("Edit Foxes vs Elk, 1 Jan 2026 17:00")
  tab.click("Bo3")
  tab.click("Save")
  expect problems(tab)
    == ["The series was won before its last game. Check the format, or remove a game."]
  tab.click("Remove game 3")
  expect problems(tab).is_empty()
  tab.type("Date", "2026-01-02")
  tab.click("Save")
  expect problems(tab) == ["Elk already have a series at that date and time."]
  tab.type("Start", "20:00")
  tab.click("Save")
  expect tab.is_visible("6 series, 14 games") and tab.is_visible("Saved Foxes 2–0 Elk.")
}

fn refused(tab: BrowserTab) -> List<Text> {
  tab.click("Save")
  problems(tab)
}

test "an empty form asks for one thing at a time, from the date to the players" {
  tab = open_with([])
  tab.click("Log a series")
  tab.type("Date", "2999-01-01")
  expect refused(tab) == ["That date hasn't come yet."]
  tab.type("Date", "2026-01-01")
  expect refused(tab) == ["Name both teams."]
  fill_in(tab, "Blue side", "Owls")
  fill_in(tab, "Red side", "Foxes")
  expect refused(tab) == ["Game 1 needs an arena."]
  fill_in(tab, "Game 1 Arena", "Dune")
  expect refused(tab) == ["Game 1 needs a winner."]
  tab.click("Owls won game 1")
  expect refused(tab) == ["Game 1 needs the players on both sides."]
}

test "a lineup follows its team, unless it was changed by hand" {
  tab = open_with(season)
  tab.click("Log this match's result")
  add_player(tab, "Game 1 Foxes players", "Bea")
  tab.type("Blue side", "elk")
  tab.type("Red side", "Owls")
  expect players_in_form(tab) == ["Cy", "Bo", "Bea"]
}

test "a half-filled form isn't lost to Escape, and an untouched one just closes" {
  tab = open_with(season, address: "/results")
  tab.click("Log a series")
  tab.click("Cancel")
  expect tab.count(css("form")) == 0

  tab.click("Log a series")
  tab.click("Red won game 1")
  tab.press("escape")
  tab.click("Keep editing")
  expect tab.texts(css("output")) == ["0–1"]
  tab.click("Cancel")
  tab.click(role(:button, "Discard"))
  expect tab.count(css("form")) == 0 and tab.is_visible("6 series, 15 games")
}

test "logging the match again carries on with its next game" {
  tab = open_with(season)
  for number in 1..=2 {
    tab.click("Log this match's result")
    fill_in(tab, "Game {number} Arena", "Reef")
    tab.click("Foxes won game {number}")
    tab.click("Save")
  }

  expect tab.texts(css(".head-to-head dd")) == ["1 : 2", "2 : 4"]
}

test "mending a team's name leaves the players who were logged" {
  tab = open_with(season + ["Owlz Foxes bo1 W:Al/Bo"], address: "/results")
  tab.click("Edit Owlz vs Foxes, 7 Jan 2026 17:00")
  tab.type("Blue side", "Owls")
  expect players_in_form(tab) == ["Al", "Bo"]
}

test "a form that has been open doesn't erase a game that another tab logged" {
  tab = open_with(season, address: "/results")
  tab.click("Edit Foxes vs Elk, 5 Jan 2026 17:00")
  log_elsewhere(tab, 5, "{season[4]} L:Bo/Cy")
  tab.click("Save")
  expect tab.has_text(css("form [role=alert]"), "Another tab has changed this series.")
  tab.click("Cancel")
  expect tab.is_visible("6 series, 16 games")
}

test "the browser asks before a half-filled form is lost to a reload, and at no other time" {
  tab = open_with(season)
  tab.click("Log this match's result")
  tab.reload()
  wait(1s)
  tab.click("Log this match's result")
  play(tab, 1, "Dune", "Owls")
  tab.click("Save")
  wait(1s)
  tab.reload()
  wait(1s)
  expect tab.browser_messages().is_empty()

  tab.click("Log this match's result")
  tab.click("Owls won game 2")
  tab.reload()
  expect tab.browser_messages() == ["Leave site?"]
}
