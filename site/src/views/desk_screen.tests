import test_tabs { css, role, wait }
import ../page_steps {
  drought, open_sample, open_with, picked, season, sentences, streak, teams_shown, unpick,
}

with test_tabs

test "a first visit opens on the sample league, with facts to read" {
  tab = open_sample()
  expect sentences(tab).size == 12
  tab.click(css(".more"))
  expect sentences(tab).size == 24
}

test "the desk opens on the latest pairing, with its facts in order" {
  tab = open_with(season)
  expect teams_shown(tab) == ["Owls", "Foxes"]
  expect sentences(tab) == [
    "Foxes have lost 4 straight games.",
    "Owls have won 4 straight games.",
    "Foxes have never played a deciding game against Owls.",
    "Foxes have never played a game against Owls on Reef.",
  ]
  expect tab.texts(css(".rarity b")) == ["79", "45", "10", "10"]
  expect tab.texts(css(".kind")) == ["Record", "Streak", "First meeting", "First meeting"]
  expect tab.texts(css(".follow-up"))[..2] == [
    "One more would equal the league's longest drought: 5, by Owls. Being swept would make it 6.",
    "The last such loss was on 3 Jan 2026. A sweep would make it 6.",
  ]
  expect tab.texts(css(".fact .pip")).join("") == "WLLLL?LWWWW?"
}

test "the scoreboard counts series and games apart" {
  tab = open_with(
    season + ["Owls Foxes bo5 L:Ann/Bo W:Ann/Bo L:Ann/Bo L:Ann/Bo", "Owls Foxes bo3 W"]
  )
  expect tab.texts(css(".head-to-head dd")) == ["1 : 2", "4 : 5"]
  expect tab.texts(css("[data-side=blue] .pip")).join("") == "LLWWL"
  expect tab.texts(css("[data-side=red] .pip")).join("") == "WWLW"
}

test "the sides can be swapped, and the pick is remembered" {
  tab = open_with(season)
  tab.click("Swap sides")
  expect teams_shown(tab) == ["Foxes", "Owls"]
  tab.type("Red team", "Elk")
  tab.reload()
  wait(1s)
  expect teams_shown(tab) == ["Foxes", "Elk"]
  expect tab.texts(css(".head-to-head dd")) == ["1 : 0", "4 : 2"]
}

test "the list can be narrowed by kind and by a word" {
  tab = open_with(season)
  expect tab.texts(css(".kinds button"))
    == ["All 4", "Streaks 1", "Droughts 0", "Records 1", "Milestones 0", "Firsts 2"]
  tab.click("Streaks 1")
  expect sentences(tab) == [streak]
  tab.type("Find a fact", "reef")
  expect tab.is_visible("No facts match.")
  tab.click("All 1")
  expect sentences(tab) == ["Foxes have never played a game against Owls on Reef."]
}

test "only the match's own format and arenas are searched" {
  tab = open_with(season)
  tab.click("Bo1")
  unpick(tab, "Reef")
  expect sentences(tab)
    == [drought, streak, "Foxes have never played a game against Owls in best-of-ones."]
  tab.click("Reset players and arenas")
  expect sentences(tab).has("Foxes have never played a game against Owls on Reef.")
}

test "a player who's picked for the other team is searched as one of theirs" {
  tab = open_with(season)
  tab.type("Foxes players", "an")
  tab.click(role(:option, "Ann"))
  expect picked(tab, :red_players) == ["Ann", "Bo"]
  expect picked(tab, :blue_players).is_empty()
  expect sentences(tab).has("Ann has never played a game against Owls.")
}

test "a long drought is drawn by its end, and the scoreboard by the last five series" {
  tab = open_with(["Owls Foxes bo1 L", "Owls Elk bo1 W"] + List.filled(8, "Owls Elk bo3 L L"))
  tab.type("Red team", "Foxes")
  tab.type("Find a fact", "16 straight games")
  expect tab.texts(css(".kind")) == ["Drought"]
  expect tab.texts(css(".fact .pip")).join("") == "W{"L".repeat(14)}?"
  expect tab.texts(css(".fact .pips small")) == ["+2"]
  expect tab.texts(css("[data-side=blue] .pip")).join("") == "LLLLL"
}

test "a lineup is forgotten once its team leaves the desk" {
  tab = open_with(season)
  tab.click(css("[data-side=red] .chip-remove"))
  tab.type("Blue team", "Elk")
  expect picked(tab, :red_players).is_empty()
  tab.type("Red team", "Owls")
  tab.type("Red team", "Foxes")
  expect picked(tab, :red_players) == ["Bo"]
}
