import test_tabs { BrowserTab, css }
import ../page_steps { open_with, season, sentences }

with test_tabs

fn open_top_fact(tab: BrowserTab) { tab.click(css(".fact:first-child .support button")) }

test "a fact opens to its games, newest first, and to the record that it's chasing" {
  tab = open_with(season)
  open_top_fact(tab)
  expect tab.texts(css(".evidence h3"))
    == ["Supporting games", "The record, by Owls", "Why it scores 79"]
  expect tab.texts(css(".evidence tbody tr")) == [
    "4 6 Jan 2026 Owls Lost game 2 Dune Bo vs Ann",
    "3 6 Jan 2026 Owls Lost game 1 Dune Bo vs Ann",
    "2 5 Jan 2026 Elk Lost game 3 Dune Bo vs Cy",
    "1 5 Jan 2026 Elk Lost game 2 Reef Bo vs Cy",
    "5 3 Jan 2026 Foxes Lost game 2 Dune Ann vs Bo",
    "4 3 Jan 2026 Foxes Lost game 1 Dune Ann vs Bo",
    "3 2 Jan 2026 Elk Lost game 3 Dune Ann vs Cy",
    "2 2 Jan 2026 Elk Lost game 2 Dune Ann vs Cy",
    "1 2 Jan 2026 Elk Lost game 1 Dune Ann vs Cy",
  ]

  expect tab.texts(css(".workings li")) == [
    "+49 A run this long is about 1 in 30, at their usual 43% chance each time",
    "+30 The league's record is at stake",
  ]

  open_top_fact(tab)
  expect tab.count(css(".evidence")) == 0
}

test "a count of series lists whole series, from its own team's side" {
  tab = open_with(["Owls Foxes bo3 W@Reef L W", "Foxes Owls bo3 W L L@Reef", "Owls Foxes bo1 W"])
  tab.click("See the 3 series")
  expect tab.texts(css(".evidence tbody tr")) == [
    "3 3 Jan 2026 Foxes Won 1–0 W Dune",
    "2 2 Jan 2026 Foxes Won 2–1 L Dune, W Dune, W Reef",
    "1 1 Jan 2026 Foxes Won 2–1 W Reef, L Dune, W Dune",
  ]
}

test "a milestone shows the steps that are left, and pages through the games so far" {
  tab = open_with(List.filled(11, "Owls Elk bo3 W L W") + ["Owls Foxes bo5 W L L L"])
  tab.click("Milestones 1")
  expect sentences(tab) == ["Owls are 2 away from 25 game wins."]
  expect tab.texts(css(".step.next")) == ["24", "25"]
  tab.click("See the 23 games")
  expect tab.texts(css(".evidence td:first-child")) == List.filled_by(10, at => "{23 - at}")
}
