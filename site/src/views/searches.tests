// Every search finds a name however it's spaced, in the log or as typed.
import test_tabs { BrowserTab, css, wait }
import ../page_steps { open_with, sentences }

with test_tabs

fn facts_found(tab: BrowserTab, typed: Str) -> List<Text> {
  tab.click(css("nav a", text: "Match desk"))
  tab.type("Find a fact", typed)
  sentences(tab)
}

fn rows_found(tab: BrowserTab, screen: Str, typed: Str) -> Int {
  tab.click(css("nav a", text: screen))
  tab.type("Search", typed)
  wait(1s)
  expect tab.value("Search") == typed
  tab.count(css("tbody button[aria-label^=Edit], tbody button[aria-label^=Forget]"))
}

test "a team is found with or without its space" {
  (logged, typed) = each(("한화 생명", "한화생명"), ("한화생명", "한화 생명"))
  streak = "{logged} have won 3 straight games."
  tab = open_with(["{logged.replace(" ", "_")} Foxes bo5 W:Ann/Bo W:Ann/Bo W:Ann/Bo"])
  tab.click("Bo5")
  tab.click("Mark used: {streak}")
  expect facts_found(tab, typed).has(streak) and facts_found(tab, "Yaks").is_empty()
  for screen in ["Results", "On air"] {
    expect rows_found(tab, screen, typed) == 1 and rows_found(tab, screen, "Yaks") == 0
  }
}

test "Results finds a team that's typed without its space" {
  tab = open_with(["한화_생명 Foxes bo1 W:Ann/Bo", "Owls Foxes bo1 W:Al/Bo"])
  expect rows_found(tab, "Results", "한화생명") == 1
  expect tab.texts(css(".winner")) == ["한화 생명"]
}
