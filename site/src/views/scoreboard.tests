// Picking the two teams.
import test_tabs
import ../page_steps { open_sample, open_with, pick, picked, season, teams_shown, unpick }

with test_tabs

test "typing or arrowing past the other side's team leaves it and its players as they were" {
  set_time_limit(120s)
  (start, keys) = each(("Incheon Gulls", "S u"), ("Jeju Divers", "down"))
  tab = open_sample()
  pick(tab, start, "Seoul Magpies")
  unpick(tab, "Mint")
  without_mint = picked(tab, :red_players)
  tab.focus("Blue team")
  for key in keys.words() { tab.press(key) }
  expect teams_shown(tab) == ["Suwon Sentries", "Seoul Magpies"]
  expect picked(tab, :red_players) == without_mint and without_mint.size == 3
}

test "the red box's keys go past the blue team too, either way" {
  tab = open_with(season)
  pick(tab, "Foxes", "Owls")
  tab.press_in("Red team", "up")
  expect teams_shown(tab) == ["Foxes", "Elk"]
  tab.press("down")
  expect teams_shown(tab) == ["Foxes", "Owls"]
}

test "the sides are swapped by mouse or by keyboard, and each team keeps its picked players" {
  tab = open_with(["Owls Foxes bo1 W:Al,Ann/Bo"])
  unpick(tab, "Al")
  match each(none, some("enter"), some("space")) {
    none => tab.click("Swap sides")
    some(key) => tab.press_in("Swap sides", key)
  }

  expect teams_shown(tab) == ["Foxes", "Owls"]
  expect picked(tab, :blue_players) == ["Bo"] and picked(tab, :red_players) == ["Ann"]
}
