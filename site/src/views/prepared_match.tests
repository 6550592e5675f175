// The match that she has prepared for stays on the desk.
import test_tabs { BrowserTab, css, wait }
import ../page_steps {
  follow_up, go_to, import_series, log_elsewhere, open_sample, open_with, remove_sample, sentences,
  teams_shown, three_nil, three_straight,
}
import ../rules/series { BestOf }

with test_tabs

test "the sheet for the match that the desk was showing outlasts another result" {
  set_time_limit(120s)
  tab = open_sample()
  had_picked_teams = each(false, true)
  if had_picked_teams {
    tab.type("Blue team", "Jeju Divers")
    tab.type("Red team", "Daegu Embers")
  }

  remove_sample(tab)
  import_series(tab, [(1, three_nil)])
  go_to(tab, "Match desk")
  tab.click("Add to sheet: {three_straight}")
  import_series(tab, [(2, "Owls Elk bo1 W:Ann/Cy")])
  go_to(tab, "Cue sheet")
  grown = "Owls have won 4 straight games."
  for _ in 0..2 {
    expect tab.texts(css("h1")) == ["Owls vs Foxes"] and sentences(tab) == [grown]
    expect follow_up(tab, grown) == "There's no such loss on record. A sweep would make it 6."
    tab.reload()
    wait(1s)
  }
}

test "a sheet that was saved without its teams being picked holds the desk once the page opens" {
  tab = open_with([three_nil])
  tab.click("Add to sheet: {three_straight}")
  tab.store(:local, "setup", none)
  tab.reload()
  wait(1s)
  log_elsewhere(tab, 2, "Owls Elk bo1 W:Ann/Cy")
  expect teams_shown(tab) == ["Owls", "Foxes"]
}

test "a tab that has been asleep doesn't replace the teams that another has picked" {
  tab = open_with(["Elk Yaks bo1 W:Cy/Di", three_nil])
  tab.store(:local, "setup", `{"blue": "Elk", "red": "Yaks"}`, is_heard: false)
  expect prepare(tab, each(Preparation.format(:five), :cue, :airing))
  expect teams_shown(tab) == ["Elk", "Yaks"]
}

test "the desk follows the latest series until she prepares for one" {
  tab = open_with([three_nil])
  log_elsewhere(tab, 2, "Elk Yaks bo1 W:Cy/Di")
  expect teams_shown(tab) == ["Elk", "Yaks"]
}

type Preparation = format(BestOf) | players | arenas | cue | top_five | airing | swap

// Gives false if the desk has nothing of that kind to press.
fn prepare(tab: BrowserTab, preparation: Preparation) -> Bool {
  target = match preparation {
    :format(best_of) => "Bo{best_of.games}"
    :players => css("[data-side=red] .chip:first-of-type .chip-remove")
    :arenas => css(".names:not([data-side]) .chip:first-of-type .chip-remove")
    :cue => css(".fact:first-child [aria-label^='Add to sheet']")
    :top_five => css(".cue-panel button:enabled", text: "Start with the top five")
    :airing => css(".fact:first-child [aria-label^='Mark used']")
    :swap => "Swap sides"
  }

  if tab.count(target) == 0 { return false }
  tab.click(target)
  wait(1s)
  true
}

table Pairing | line: Str {
  owls_foxes  | "Owls Foxes bo1 W:Ann/Bo"
  foxes_owls  | "Foxes Owls bo1 W:Bo/Ann"
  owls_elk    | "Owls Elk bo1 W:Ann/Cy"
  elk_yaks    | "Elk Yaks bo1 W:Cy/Di"
  yaks_foxes  | "Yaks Foxes bo1 W:Di/Bo"
}

// Saving on a day that has a series corrects it.
type Day = Int where 1 <= it <= 4
type Step = prepare(Preparation) | save(Day, Pairing) | delete(Day) | reload
type Steps = List<Step> where it.size <= 8

test "a team that she has prepared for keeps its side for as long as it's in the log" (
  first: Preparation,
  steps: Steps,
) {
  set_time_limit(120s)
  tab = open_with([three_nil])
  var log = Map<Int, Text>(), kept = Map<Int, Text>()
  log[1] = three_nil
  for step in [Step.prepare(first)] + steps {
    match step {
      :prepare(preparation) => if not log.is_empty() {
        var shown = teams_shown(tab)
        if prepare(tab, preparation) {
          if preparation == :swap { shown.reverse() }
          for side, team in shown { kept[side] = team }
        }
      }
      :save(day, pairing) => {
        log[day] = pairing.line
        log_elsewhere(tab, day, pairing.line)
      }
      :delete(day) => {
        _ = log.swap_remove(day)
        tab.store_file("series/s{day}", none)
      }
      :reload => tab.reload()
    }

    wait(1s)
    kept.retain((_, team) => log.any((_, line) => line.contains(team)))
    for side, team in kept { expect teams_shown(tab)[side] == team }
  }
}
