// What becomes of the desk's picks when she starts her own log.
import test_tabs { BrowserTab, css, open_tab, wait }
import ../page_steps { go_to, import_series, remove_sample, rename, sentences }

with test_tabs

fn picked(tab: BrowserTab, box: Str) -> List<Text> {
  tab.texts(css("aside .names{box} .chip")).map(chip => chip.replace(" ×", ""))
}

const arena_box = ":not([data-side])"
const blue_box = "[data-side=blue]"

test "arenas that were picked in the sample league don't hide her own" {
  tab = open_tab("/")
  wait(1s)
  tab.click(css(".chip-remove[aria-label*='Salt Flats']"))
  remove_sample(tab)
  import_series(tab, [
    (1, "Owls Foxes bo7 W:Ann/Bo W:Ann/Bo W:Ann/Bo W:Ann/Bo"),
    (2, "Owls Foxes bo1 L@Reef:Ann/Bo"),
  ])

  go_to(tab, "Match desk")
  expect picked(tab, arena_box) == ["Dune", "Reef"]
  expect sentences(tab).has("Owls have won 4 straight games on Dune.")
}

test "players who were picked for a renamed sample team don't hide her own team's" {
  tab = open_tab("/")
  wait(1s)
  rename(tab, :team, "Seoul Magpies", "Owls")
  go_to(tab, "Match desk")
  tab.click(css(".chip-remove[aria-label*=Mint]"))
  remove_sample(tab)
  import_series(tab, [(1, "Owls Foxes bo5 W:Ann/Bo W:Ann/Bo W:Ann/Bo")])
  go_to(tab, "Match desk")
  expect tab.value("Blue team") == "Owls" and picked(tab, blue_box) == ["Ann"]
}
