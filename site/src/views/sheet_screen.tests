import test_tabs { BrowserTab, css, wait }
import ../page_steps {
  cues, drought, log_elsewhere, mark_used, open_sample, open_with, season, sentences, streak,
  three_straight, unpick,
}

with test_tabs

test "the sheet has the chosen facts in the order they were added, each with its games" {
  tab = open_with(season)
  tab.click("Add to sheet: {streak}")
  tab.click("Add to sheet: {drought}")
  tab.click("Open the cue sheet")
  expect sentences(tab) == [streak, drought]
  expect tab.texts(css(".cue:first-child .results li")) == [
    "6 Jan 2026 · Won game 2 vs Foxes · Dune",
    "6 Jan 2026 · Won game 1 vs Foxes · Dune",
    "4 Jan 2026 · Won game 2 vs Elk · Dune",
    "4 Jan 2026 · Won game 1 vs Elk · Reef",
  ]
}

test "the sheet is copied as plain text" {
  tab = open_with(["Owls Foxes bo5 W W@Reef W"])
  tab.click("Add to sheet: {three_straight}")
  tab.click("Open the cue sheet")
  tab.click("Copy as text")
  expect tab.copied() == """
    Owls vs Foxes

    1. Owls have won 3 straight games. There's no such loss on record. A sweep would make it 5.
       - 1 Jan 2026 · Won game 3 vs Foxes · Dune
       - 1 Jan 2026 · Won game 2 vs Foxes · Reef
       - 1 Jan 2026 · Won game 1 vs Foxes · Dune

    """
}

test "a cue follows its streak as it grows, and comes off the sheet when it's broken" {
  tab = open_with(season)
  tab.click("Add to sheet: {streak}")
  tab.click("Open the cue sheet")
  log_elsewhere(tab, 7, "Owls Foxes bo1 W")
  expect sentences(tab) == ["Owls have won 5 straight games."]
  log_elsewhere(tab, 8, "Owls Foxes bo1 L")
  expect sentences(tab).is_empty()
  expect tab.has_text(css(".lapsed"), "1 fact has come off the sheet")
  tab.click("OK")
  expect tab.count(css(".lapsed")) == 0
}

test "the top five leave out what has been used, and cues can be moved and taken off" {
  tab = open_with(season)
  mark_used(tab, drought)
  tab.click("Start with the top five")
  chosen = cues(tab)
  expect chosen.size == 3 and chosen[0] == streak and not chosen.has(drought)

  tab.focus(css(".cue-panel li:first-child > button:first-child"))
  for key in ["space", "down", "space"] { tab.press(key) }
  tab.click("Take off: {chosen[2]}")
  expect cues(tab) == [chosen[1], streak]
}

test "each pairing keeps its own sheet, whichever way round it's picked" {
  tab = open_with(season)
  tab.click("Add to sheet: {streak}")
  tab.type("Red team", "Elk")
  expect cues(tab).is_empty()
  tab.type("Blue team", "Foxes")
  tab.type("Red team", "Owls")
  expect cues(tab) == [streak]
}

test "the same sheet can be read in Korean" {
  tab = open_with(["Owls Foxes bo5 W W@Reef W"])
  tab.click("Add to sheet: {three_straight}")
  tab.click("Sentences in Korean")
  tab.visit("/sheet")
  wait(1s)
  expect sentences(tab) == ["Owls, 세트 3연승 중입니다."]
  expect tab.texts(css(".results li"))[1] == "2026년 1월 1일 · Foxes 상대 2세트 승 · Reef"
}

test "a milestone cites its latest five results, and counts the rest" {
  tab = open_with(
    List.filled(12, "Owls Foxes bo3 W L@Reef W") + List.filled(12, "Owls Elk bo3 L@Reef L")
  )
  tab.type("Find a fact", "away")
  tab.click("Add to sheet: Owls are 1 away from 25 series played.")
  tab.click("Open the cue sheet")
  lines = tab.texts(css(".results li"))
  expect lines.size == 6 and lines[5] == "and 19 earlier"
  expect lines[0] == "24 Jan 2026 · Lost 0–2 vs Elk · Reef, Dune"
}

test "the top five are the first five on the desk" {
  tab = open_sample()
  tab.click("Start with the top five")
  expect cues(tab) == sentences(tab)[..5]
}

// Adds a cue as another tab would while this one was frozen, and so didn't hear of it.
fn cue_unheard(tab: BrowserTab, sentence: Str) {
  before = tab.stored(:local, "cue-sheets")
  tab.click("Add to sheet: {sentence}")
  after = tab.stored(:local, "cue-sheets")
  tab.store(:local, "cue-sheets", before)
  wait(1s)
  tab.store(:local, "cue-sheets", after, is_heard: false)
}

test "a tab that has been asleep doesn't erase the cues that another has added" {
  tab = open_with(season)
  cue_unheard(tab, streak)
  tab.click("Add to sheet: {drought}")
  expect cues(tab) == [streak, drought]
}

type SheetChange = add | add_again | take_off | move | drop_lapsed | top_five

test "every change to the sheet is made to the one that's saved" {
  set_time_limit(120s)
  change = each(SheetChange.add, :add_again, :take_off, :move, :drop_lapsed, :top_five)
  decider = "Foxes have never played a deciding game against Owls."
  reef = "Foxes have never played a game against Owls on Reef."
  tab = open_with(season)
  if change != :top_five {
    for sentence in [drought, reef] { tab.click("Add to sheet: {sentence}") }
  }

  if change == :drop_lapsed { unpick(tab, "Reef") }
  cue_unheard(tab, decider)
  expected = match change {
    :add => {
      tab.click("Add to sheet: {streak}")
      [drought, reef, decider, streak].join(" ")
    }
    :add_again => {
      tab.click("Add to sheet: {decider}")
      [drought, reef, decider].join(" ")
    }
    :take_off => {
      tab.click("Take off: {drought}")
      [reef, decider].join(" ")
    }
    :move => {
      tab.focus(css(".cue-panel li:first-child > button:first-child"))
      for key in ["space", "down", "space"] { tab.press(key) }
      [reef, decider, drought].join(" ")
    }
    :drop_lapsed => {
      tab.click("OK")
      [drought, decider].join(" ")
    }
    :top_five => {
      tab.click("Start with the top five")
      [decider, drought, streak, reef].join(" ")
    }
  }

  expect cues(tab).join(" ") == expected and tab.count(css(".lapsed")) == 0
}
