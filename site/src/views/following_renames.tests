// What becomes of her airings, cues and desk picks when a name is renamed or merged.
import test_tabs { BrowserTab, css, wait }
import ../page_steps {
  DeskBox, aired, cue_and_use, cues, go_to, log_elsewhere, merge, open_match, pick, picked, rename,
  sentences, teams_shown, three_nil, three_straight, unpick, used,
}

with test_tabs

// The blue players, the red players and the arenas.
fn boxes(tab: BrowserTab) -> List<Text> { DeskBox.all.map(box => picked(tab, box).join(", ")) }

fn score(tab: BrowserTab, sentence: Text) -> Text {
  tab.texts(css(".rarity b"))[sentences(tab).find(sentence) else panic("that isn't offered")]
}

test "a renamed team keeps its place on the desk, its cue and its airing, which can be contradicted" {
  now = "Nova have won 3 straight games."
  tab = open_match([three_nil], "Owls", "Foxes")
  cue_and_use(tab, three_straight)
  rename(tab, :team, "Owls", "Nova")
  tab.visit("/")
  wait(1s)
  expect teams_shown(tab) == ["Nova", "Foxes"]
  expect score(tab, now) == "15" and used(tab) == [now] and cues(tab) == [now]
  expect aired(tab) == [three_straight]
  go_to(tab, "Results")
  tab.click("Edit Nova vs Foxes, 1 Jan 2026 17:00")
  for game in 1..=3 { tab.click("Foxes won game {game}") }
  tab.click("Save")
  go_to(tab, "Match desk")
  expect sentences(tab).has("Foxes have won 3 straight games.") and used(tab).is_empty()
}

test "firsts stay used and cued when a rename has them told from the other side" {
  tab = open_match(
    ["Owls Foxes bo3 W:Ann/Bea L:Al/Bo W:Al/Bea", "Owls Elk bo1 W:Ann/Cy"],
    "Owls",
    "Foxes",
  )
  cue_and_use(tab, "Bo has never played a game facing Ann.")
  cue_and_use(tab, "Foxes have never played a game against Owls in best-of-fives.")
  pick(tab, "Owls", "Elk")
  rename(tab, :team, "Foxes", "Wolves")
  rename(tab, :player, "Bo", "Zed")
  pick(tab, "Owls", "Wolves")
  expect cues(tab) == [
    "Ann has never played a game facing Zed.",
    "Owls have never played a game against Wolves in best-of-fives.",
  ]

  expect used(tab).sorted() == cues(tab) and tab.count(css(".lapsed")) == 0
}

test "a merge that lengthens a streak keeps its cue, and charges for its airing" {
  tab = open_match(
    ["Owls Elk bo3 W:Ann/Cy W:Ann/Cy", three_nil.replace("Owls", "Nova")],
    "Nova",
    "Foxes",
  )
  cue_and_use(tab, "Nova have won 3 straight games.")
  merge(tab, :team, "Owls", "nova")
  go_to(tab, "Match desk")
  grown = "Nova have won 5 straight games."
  expect cues(tab) == [grown] and score(tab, grown) == "-7"
  expect tab.has_text(css(".fact", showing: grown), "Updated since it aired")
  expect used(tab) == ["Foxes have lost 3 straight games."]
}

test "a merge that breaks a streak takes it off the sheet" {
  win = "Nova Foxes bo3 W:Ann/Bo W:Ann/Bo"
  tab = open_match([win, "Owls Elk bo1 L:Ann/Cy", win], "Nova", "Foxes")
  tab.click("Add to sheet: Nova have won 4 straight games.")
  merge(tab, :team, "Owls", "Nova")
  go_to(tab, "Match desk")
  expect not sentences(tab).has("Nova have won 4 straight games.")
  expect tab.has_text(css(".lapsed"), "1 fact has come off the sheet")
  expect score(tab, "Foxes have lost 4 straight games.") == "17"
}

test "two sheets for one pairing are joined, with the kept name's cues first and none twice" {
  tab = open_match(
    ["Owls Elk bo1 W@Reef:Ann/Cy", "Apex Elk bo1 L:Al/Cy", "Foxes Elk bo5 W:Bo/Cy W:Bo/Cy W:Bo/Cy"],
    "Owls",
    "Foxes",
  )
  (streak, debut) = ("Foxes have won 3 straight games.", "Foxes have never played a game on Reef.")
  for it in [streak, "Foxes have never played a game against Owls."] {
    tab.click("Add to sheet: {it}")
  }

  pick(tab, "Apex", "Foxes")
  meeting = "Apex have never played a game against Foxes."
  for it in [debut, meeting] { tab.click("Add to sheet: {it}") }
  merge(tab, :team, "Owls", "Apex")
  go_to(tab, "Match desk")
  expect cues(tab) == [debut, meeting, streak] and tab.count(css(".lapsed")) == 0
}

test "the players and arenas that she picked follow their names, and can still be changed" {
  tab = open_match(["Owls Foxes bo3 W:Ann,Di/Bo W@Reef:Ann,Di/Bo"], "Owls", "Foxes")
  for name in ["Di", "Dune"] { unpick(tab, name) }
  rename(tab, :team, "Owls", "Nova")
  rename(tab, :player, "Ann", "Zoe")
  rename(tab, :arena, "Reef", "Cove")
  go_to(tab, "Match desk")
  expect boxes(tab) == ["Zoe", "Bo", "Cove"]
  unpick(tab, "Bo")
  expect boxes(tab) == ["Zoe", "", "Cove"]
}

test "a merged player is picked for just the side that the kept name was" {
  tab = open_match(["Owls Elk bo1 W:Ann,Di/Cy", "Foxes Elk bo1 W:Bo,Eve/Cy"], "Owls", "Foxes")
  for name in ["Di", "Eve"] { unpick(tab, name) }
  (merged, kept, blue, red) = each(("Ann", "Bo", "", "Bo"), ("Bo", "Ann", "Ann", ""))
  merge(tab, :player, merged, kept)
  go_to(tab, "Match desk")
  expect boxes(tab) == [blue, red, "Dune"]
}

test "what was said of an earlier bearer of the new name isn't taken to be about this one" {
  tab = open_match([three_nil], "Owls", "Foxes")
  cue_and_use(tab, three_straight)
  log_elsewhere(tab, 1, three_nil.replace("Owls", "Apex"))
  rename(tab, :team, "Foxes", "Owls")
  go_to(tab, "Match desk")
  expect used(tab) == ["Apex have won 3 straight games."]
}

// Ann and Di have won the same three games, and the teams have other streaks.
const partners: List<Str> = [
  "Owls Foxes bo5 W:Ann,Di/Bo W:Ann,Di/Bo W:Ann,Di/Bo",
  "Owls Elk bo1 L:Eve/Cy",
  "Foxes Elk bo1 W:Bo/Cy",
]

test "facts that the alphabet now words another way are still used, and still cued" {
  tab = open_match(partners, "Owls", "Foxes")
  cue_and_use(tab, "Ann has won 3 straight games.")
  cue_and_use(tab, "Foxes have never played a deciding game against Owls.")
  pick(tab, "Owls", "Elk")
  rename(tab, :player, "Ann", "Zoe")
  rename(tab, :team, "Foxes", "Wolves")
  pick(tab, "Owls", "Wolves")
  expect cues(tab)
    == ["Di has won 3 straight games.", "Owls have never played a deciding game against Wolves."]
  expect used(tab).sorted() == cues(tab) and tab.count(css(".lapsed")) == 0
  tab.click("Take off: Di has won 3 straight games.")
  expect cues(tab).size == 1 and tab.count(css(".lapsed")) == 0
}

test "a grown streak that's now told of a teammate still pays for its airing" {
  tab = open_match(partners, "Owls", "Foxes")
  cue_and_use(tab, "Ann has won 3 straight games.")
  log_elsewhere(tab, 4, "Owls Elk bo1 W:Ann,Di/Cy")
  before = score(tab, "Ann has won 4 straight games.")
  rename(tab, :player, "Ann", "Zoe")
  go_to(tab, "Match desk")
  now = "Di has won 4 straight games."
  expect cues(tab) == [now] and score(tab, now) == before
  expect tab.has_text(css(".fact", showing: now), "Updated since it aired")
}

test "a cue doesn't pass to a teammate when its own player is taken off the desk" {
  tab = open_match(partners, "Owls", "Foxes")
  tab.click("Add to sheet: Ann has won 3 straight games.")
  rename(tab, :player, "Ann", "Zoe")
  go_to(tab, "Match desk")
  unpick(tab, "Zoe")
  expect sentences(tab).has("Di has won 3 straight games.") and cues(tab).is_empty()
}

test "a cue doesn't pass to a teammate by a tie that no rename had a part in" {
  tab = open_match(partners, "Owls", "Foxes")
  unpick(tab, "Ann")
  tab.click("Add to sheet: Di has won 3 straight games.")
  tab.click("Reset players and arenas")
  rename(tab, :team, "Owls", "Apex")
  go_to(tab, "Match desk")
  expect sentences(tab).has("Ann has won 3 straight games.") and cues(tab).is_empty()
}

test "a milestone that both teams share keeps its cue when the other comes first" {
  meetings = List.filled(8, "Owls Foxes bo3 W:Ann/Bo L:Ann/Bo W:Ann/Bo")
  tab = open_match(meetings + ["Owls Elk bo1 W:Ann/Cy", "Foxes Elk bo1 W:Bo/Cy"], "Owls", "Foxes")
  cue_and_use(tab, "Foxes are 1 away from 25 games played against Owls.")
  rename(tab, :team, "Owls", "Apex")
  go_to(tab, "Match desk")
  expect cues(tab) == ["Apex are 1 away from 25 games played against Foxes."]
    and used(tab) == cues(tab)
}

test "a streak against two rivals keeps its cue when the other comes first" {
  wins = List.filled(2, "Owls Foxes bo3 W:Ann/Bo,Kit W:Al/Bo,Kit")
  tab = open_match(wins + ["Owls Foxes bo1 L:Ann/Cy", "Foxes Elk bo1 W:Bo,Kit/Ed"], "Owls", "Foxes")
  tab.click("Add to sheet: Owls have won 4 straight games facing Bo.")
  rename(tab, :player, "Kit", "Abe")
  go_to(tab, "Match desk")
  expect cues(tab) == ["Owls have won 4 straight games facing Abe."]
}
