// What becomes of a streak that was used or chosen, when one of its results is corrected.
import test_tabs { BrowserTab, css, wait }
import ../page_steps {
  aired, cues, go_to, log_elsewhere, mark_used, open_match, open_with, sentences, three_nil,
  three_straight, used,
}

with test_tabs

// Edits the series on this day, so that its games have these winners from the first on.
fn correct(tab: BrowserTab, day: Int, winners: [Str]) {
  go_to(tab, "Results")
  tab.click(css("[aria-label^=Edit][aria-label*=', {day} Jan']"))
  for at, winner in winners { tab.click("{winner} won game {at + 1}") }
  tab.click("Save")
  go_to(tab, "Match desk")
}

fn top_fact(tab: BrowserTab) -> (Text, Text) { (sentences(tab)[0], tab.texts(css(".rarity b"))[0]) }

test "a streak isn't used because its opposite was, and the airing counts again when it's true" {
  tab = open_match([three_nil], "Owls", "Foxes")
  tab.click("Add to sheet: {three_straight}")
  mark_used(tab, three_straight)
  correct(tab, 1, ["Foxes", "Foxes", "Foxes"])
  expect top_fact(tab) == ("Foxes have won 3 straight games.", "15")
  expect tab.count(css(".aired")) == 0
  expect aired(tab) == [three_straight]
  correct(tab, 1, ["Owls", "Owls", "Owls"])
  expect used(tab) == [three_straight]
}

test "a drought takes neither the cue nor the cost of the winning streak that it replaces" {
  tab = open_match([three_nil], "Owls", "Foxes")
  tab.click("Add to sheet: {three_straight}")
  mark_used(tab, three_straight)
  correct(tab, 1, ["Foxes", "Foxes", "Foxes"])
  log_elsewhere(tab, 2, "Owls Elk bo1 L:Ann/Cy")
  tab.type("Find a fact", "Owls have lost")
  expect top_fact(tab) == ("Owls have lost 4 straight games.", "17")
  expect tab.count(css(".aired")) == 0 and cues(tab).is_empty()
  expect tab.has_text(css(".lapsed"), "1 fact has come off the sheet")
}

test "a used streak stays used when it's told from the loser's side" {
  tab = open_match([three_nil], "Owls", "Foxes")
  mark_used(tab, three_straight)
  log_elsewhere(tab, 2, "Owls Elk bo1 L:Ann/Cy")
  expect used(tab) == ["Foxes have lost 3 straight games."]
}

test "a streak of series stays used when its games are corrected and its winners aren't" {
  tab = open_match(List.filled(3, "Owls Foxes bo3 W:Ann/Bo L:Ann/Bo W:Ann/Bo"), "Owls", "Foxes")
  mark_used(tab, "Owls have won 3 straight series.")
  correct(tab, 2, ["Foxes", "Owls"])
  expect used(tab) == ["Owls have won 3 straight series."]
}

test "a streak is contradicted even if saving the correction respells its team" {
  tab = open_match([three_nil], "Owls", "Foxes")
  mark_used(tab, three_straight)
  log_elsewhere(tab, 1, "OWLS Foxes bo5 L:Ann/Bo L:Ann/Bo L:Ann/Bo")
  expect sentences(tab)[0] == "Foxes have won 3 straight games." and used(tab).is_empty()
}

test "a streak can be marked used though its two sides are spellings of one name" {
  tab = open_with(["Owls owls bo5 W:Ann/Bo W:Ann/Bo W:Ann/Bo"])
  mark_used(tab, three_straight)
  expect used(tab) == [three_straight]
}

test "an airing and a cue that were saved without their direction still count" {
  game = `{"series":"s1","position":0}`
  story = `{"scope":{"subject":{"team":"Owls"},"unit":"games","conditions":[]},"angle":{"streak":`
    + "{game}}}"
  games = ["0", "1", "2"].map(position => game.replace("0", position)).join(",")
  tab = open_match([three_nil], "Owls", "Foxes")
  tab.store(:local, "cue-sheets", `{"by_teams":[[["Foxes","Owls"],[` + story + "]]]}")
  tab.store_file(
    "airings/a",
    `{"id":"a","at":"2026-01-02T08:00:00Z","sentence":"","story":`
      + story
      + `,"games":[`
      + games
      + "]}",
  )

  tab.reload()
  wait(1s)
  expect used(tab) == [three_straight] and cues(tab) == [three_straight]
  expect tab.count(css(".alert")) == 0
}
