import test_tabs { css, open_tab, wait }
import ../browser { open_with, season, sentences }

with test_tabs

test "a first visit opens on the sample league, with facts to read" {
  tab = open_tab("/")
  wait(1s)
  expect sentences(tab).size == 12
  tab.click(css(".more"))
  expect sentences(tab).size == 24
}

test "the desk opens on the latest pairing, with its facts in order" {
  tab = open_with(season)
  expect (tab.value("Blue team"), tab.value("Red team")) == ("Owls", "Foxes")
  expect sentences(tab) == [
    "Foxes have lost 4 straight games.",
    "Owls have won 4 straight games.",
    "Foxes have never played a deciding game against Owls.",
    "Foxes have never played a game against Owls on Reef.",
  ]
  expect tab.texts(css(".rarity b")) == ["79", "45", "10", "10"]
  expect tab.texts(css(".kind")) == ["Record", "Streak", "First meeting", "First meeting"]
  expect tab.texts(css(".follow-up"))[..2] == [
    "One more would equal the league's longest drought: 5, by Owls.",
    "The last such loss was on 3 Jan 2026.",
  ]
  expect tab.texts(css(".fact .pip")).join("") == "WLLLL?LWWWW?"
}

test "the scoreboard counts series and games apart" {
  tab = open_with(
    season + ["Owls Foxes bo5 L:Ann/Bo W:Ann/Bo L:Ann/Bo L:Ann/Bo", "Owls Foxes bo3 W"]
  )
  expect tab.texts(css(".head-to-head dd")) == ["1 : 2", "4 : 5"]
  expect tab.texts(css("[data-side=blue] .pip")).join("") == "LLWWL"
  expect tab.texts(css("[data-side=red] .pip")).join("") == "WWLW"
}

test "picking the other side's team swaps the two, and the pick is remembered" {
  tab = open_with(season)
  tab.type("Blue team", "Foxes")
  expect (tab.value("Blue team"), tab.value("Red team")) == ("Foxes", "Owls")
  tab.type("Red team", "Elk")
  tab.reload()
  wait(1s)
  expect (tab.value("Blue team"), tab.value("Red team")) == ("Foxes", "Elk")
  expect tab.texts(css(".head-to-head dd")) == ["1 : 0", "4 : 2"]
}
