// Tests of the page as a whole.
import test_tabs { css, open_tab, wait }
import ./page_steps { cues, drought, fill_in, go_to, open_with, screens, season, streak }

with test_tabs

test "no screen is wider than a phone" {
  tab = open_tab("/")
  tab.resize(360, 740)
  wait(1s)
  tab.click("Start with the top five")
  tab.click(css(".fact:first-child .support button"))
  for screen in screens {
    go_to(tab, screen)
    expect not tab.overflows_horizontally(css("html"))
  }
}

test "nothing that's clicked or typed makes the page panic" {
  set_time_limit(120s)
  tab = open_with(season)
  tab.run_random_steps(120)
}

test "a saved series that can't be read isn't silently left out" {
  tab = open_with(season)
  expect tab.count(css(".alert")) == 0
  tab.store_file("series/s6", "\{}")
  wait(1s)
  expect tab.has_text(css(".alert"), "1 saved series couldn't be read.")
}

test "two tabs that work at once lose nothing of each other's" {
  desk = open_with(season)
  booth = open_tab("/")
  wait(1s)
  desk.click("Log this match's result")
  fill_in(desk, "Game 1 Arena", "Dune")
  booth.click("Mark used: {drought}")
  desk.click("Owls won game 1")
  booth.click("Add to sheet: {streak}")
  desk.click("Save")
  wait(1s)
  for tab in [desk, booth] {
    expect cues(tab) == ["Owls have won 5 straight games."]
    expect tab.texts(css(".fact:has(.aired) .sentence")) == ["Foxes have lost 5 straight games."]
  }
}
