// Picking the two teams.
import test_tabs { BrowserTab, css, open_tab, wait }

with test_tabs

fn teams_shown(tab: BrowserTab) -> List<Text> { [tab.value("Blue team"), tab.value("Red team")] }

fn players(tab: BrowserTab, side: Str) -> List<Text> { tab.texts(css("[data-side={side}] .chip")) }

test "typing or arrowing past the other side's team leaves it and its players as they were" {
  set_time_limit(120s)
  (start, keys) = each(("Incheon Gulls", "S u"), ("Jeju Divers", "down"))
  tab = open_tab("/")
  wait(1s)
  tab.type("Blue team", "Busan Breakers")
  tab.type("Red team", "Seoul Magpies")
  tab.type("Blue team", start)
  tab.click(css(".chip-remove[aria-label*=Mint]"))
  without_mint = players(tab, "red")
  tab.focus("Blue team")
  for key in keys.words() { tab.press(key) }
  if keys == "down" and tab.value("Blue team") != "Suwon Sentries" { tab.press("down") }
  expect teams_shown(tab) == ["Suwon Sentries", "Seoul Magpies"]
  expect players(tab, "red") == without_mint and without_mint.size == 3
}
