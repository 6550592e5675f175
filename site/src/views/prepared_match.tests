// The match that she has prepared for stays on the desk.
import test_tabs { BrowserTab, css, open_tab, wait }
import ../page_steps { follow_up, go_to, import_series, remove_sample, sentences }

with test_tabs

const three_nil = "Owls Foxes bo5 W:Ann/Bo W:Ann/Bo W:Ann/Bo"

test "the sheet for the match that the desk was showing outlasts another result" {
  set_time_limit(120s)
  tab = open_tab("/")
  wait(1s)
  had_picked_teams = each(false, true)
  if had_picked_teams {
    tab.type("Blue team", "Jeju Divers")
    tab.type("Red team", "Daegu Embers")
  }

  remove_sample(tab)
  import_series(tab, [(1, three_nil)])
  go_to(tab, "Match desk")
  tab.click("Add to sheet: Owls have won 3 straight games.")
  import_series(tab, [(2, "Owls Elk bo1 W:Ann/Cy")])
  go_to(tab, "Cue sheet")
  grown = "Owls have won 4 straight games."
  for _ in 0..2 {
    expect tab.texts(css("h1")) == ["Owls vs Foxes"] and sentences(tab) == [grown]
    expect follow_up(tab, grown) == "There's no such loss on record. A sweep would make it 6."
    tab.reload()
    wait(1s)
  }
}
