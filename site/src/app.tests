// Tests of the page as a whole.
import test_tabs { css, open_tab, wait }
import ./page_steps {
  aired, copy_sheet, cues, drought, fill_in, go_to, import_rows, mark_used, open_sample, open_with,
  remove_sample, screens, season, sentences, streak, teams_shown, three_straight, toasts,
}

with test_tabs

test "README.md's example runs as it's shown" {
  tab = open_sample()
  remove_sample(tab)
  go_to(tab, "Results")
  import_rows(tab, [
    "2026-01-01,17:00,Owls,Foxes,3,1,Dune,Foxes,Ann; Al,Bo; Bea",
    "2026-01-01,17:00,Owls,Foxes,3,2,Reef,Owls,Ann; Al,Bo; Bea",
    "2026-01-01,17:00,Owls,Foxes,3,3,Mesa,Owls,Ann; Al,Bo; Bea",
    "2026-01-08,17:00,Owls,Foxes,1,1,Dune,Owls,Ann; Al,Bo; Bea",
  ])

  expect toasts(tab) == ["Added 2 series."]
  go_to(tab, "Match desk")
  expect teams_shown(tab) == ["Owls", "Foxes"] and sentences(tab) == [three_straight]
  tab.click("See the 3 games")
  tab.click("Add to sheet: {three_straight}")
  expect copy_sheet(tab) == """
    Owls vs Foxes

    1. Owls have won 3 straight games. The last such loss was on 1 Jan 2026. A sweep would make it 5.
       - 8 Jan 2026 · Won game 1 vs Foxes · Dune
       - 1 Jan 2026 · Won game 3 vs Foxes · Mesa
       - 1 Jan 2026 · Won game 2 vs Foxes · Reef

    """

  mark_used(tab, three_straight)
  expect aired(tab) == [three_straight]
}

test "no screen is wider than a phone" {
  tab = open_tab("/")
  tab.resize(360, 740)
  wait(1s)
  tab.click("Start with the top five")
  tab.click(css(".fact:first-child .support button"))
  for screen in screens {
    go_to(tab, screen)
    expect not tab.overflows_horizontally(css("html"))
  }
}

test "nothing that's clicked or typed makes the page panic" {
  set_time_limit(120s)
  tab = open_with(season)
  tab.run_random_steps(120)
}

test "a saved series that can't be read isn't silently left out" {
  tab = open_with(season)
  expect tab.count(css(".alert")) == 0
  tab.store_file("series/s6", "\{}")
  wait(1s)
  expect tab.has_text(css(".alert"), "1 saved series couldn't be read.")
}

test "two tabs that work at once lose nothing of each other's" {
  desk = open_with(season)
  booth = open_tab("/")
  wait(1s)
  desk.click("Log this match's result")
  fill_in(desk, "Game 1 Arena", "Dune")
  booth.click("Mark used: {drought}")
  desk.click("Owls won game 1")
  booth.click("Add to sheet: {streak}")
  desk.click("Save")
  wait(1s)
  for tab in [desk, booth] {
    expect cues(tab) == ["Owls have won 5 straight games."]
    expect tab.texts(css(".fact:has(.aired) .sentence")) == ["Foxes have lost 5 straight games."]
  }
}
