// What a sweep would make of a streak, as the page says it.
import test_tabs { css }
import ../page_steps {
  cue_and_use, cues, first_cue_copied, follow_up, go_to, log_elsewhere, open_match, open_sample,
  sentences, three_nil, three_straight, used,
}

with test_tabs

const no_loss = "There's no such loss on record."

test "the number follows the format, and a first never has one" {
  tab = open_match([three_nil], "Owls", "Foxes")
  for (format, said) in [
    ("Bo5", "A sweep would make it 6."),
    ("Bo3", "A sweep would make it 5."),
    ("Bo7", "A sweep would make it 7."),
  ] {
    tab.click(format)
    expect follow_up(tab, three_straight) == "{no_loss} {said}"
    expect sentences(tab)[0] == three_straight and tab.texts(css(".rarity b"))[0] == "15"
    expect follow_up(tab, "Foxes have never played a deciding game against Owls.")
      == "It would be the first on record."
  }

  tab.click("Bo1")
  expect follow_up(tab, three_straight) == "{no_loss} A win would make it 4."
}

test "a drought says what being swept would make it" {
  tab = open_match([three_nil, "Elk Foxes bo1 W:Cy/Bo"], "Owls", "Foxes")
  (drought, no_win) = ("Foxes have lost 4 straight games.", "There's no such win on record.")
  tab.click("Bo3")
  expect follow_up(tab, drought) == "{no_win} Being swept would make it 6."
  tab.click("Bo1")
  expect follow_up(tab, drought) == "{no_win} A loss would make it 5."
}

test "a player is taken to play every game" {
  tab = open_match([three_nil, "Owls Elk bo1 L:Eve/Cy", "Foxes Elk bo1 W:Bo/Cy"], "Owls", "Foxes")
  expect follow_up(tab, "Ann has won 3 straight games.") == "{no_loss} A sweep would make it 6."
}

test "a record at stake keeps its follow-up" {
  lines = [
    "Owls Elk bo7 W:Ann/Cy W:Ann/Cy W:Ann/Cy W:Ann/Cy",
    "Owls Elk bo3 W:Ann/Cy L:Ann/Cy L:Ann/Cy",
    "Owls Foxes bo7 W:Ann/Bo W:Ann/Bo W:Ann/Bo W:Ann/Bo",
  ]

  tab = open_match(lines, "Owls", "Foxes")
  tab.click("Bo3")
  expect follow_up(tab, "Owls have won 4 straight games.")
    == "One more would equal the league's longest streak: 5, by Owls. A sweep would make it 6."
}

test "a cue's number follows the format and the log, and the cue and its airing stay as they were" {
  tab = open_match([three_nil], "Owls", "Foxes")
  cue_and_use(tab, three_straight)
  go_to(tab, "Cue sheet")
  expect first_cue_copied(tab) == "1. {three_straight} {no_loss} A sweep would make it 6."

  go_to(tab, "Match desk")
  tab.click("Bo3")
  expect used(tab) == [three_straight] and cues(tab) == [three_straight]
  go_to(tab, "Cue sheet")
  expect follow_up(tab, three_straight) == "{no_loss} A sweep would make it 5."
  go_to(tab, "On air")
  expect tab.is_visible(three_straight) and not tab.screen().contains("sweep")

  go_to(tab, "Cue sheet")
  log_elsewhere(tab, 2, "Owls Elk bo1 W:Ann/Cy")
  expect follow_up(tab, "Owls have won 4 straight games.") == "{no_loss} A sweep would make it 6."
}

test "there's no number while the match may be under way" {
  tab = open_match([three_nil], "Owls", "Foxes")
  tab.click("Add to sheet: {three_straight}")
  log_elsewhere(tab, 2, "Owls Foxes bo5 W:Ann/Bo")
  expect follow_up(tab, "Owls have won 4 straight games.") == no_loss
  go_to(tab, "Cue sheet")
  expect follow_up(tab, "Owls have won 4 straight games.") == no_loss
  expect first_cue_copied(tab) == "1. Owls have won 4 straight games. {no_loss}"

  go_to(tab, "Match desk")
  log_elsewhere(tab, 2, three_nil)
  expect follow_up(tab, "Owls have won 6 straight games.") == "{no_loss} A sweep would make it 9."
}

test "the sample league's best streak has a number, and its milestone has none" {
  tab = open_sample()
  best = "Seoul Magpies have won 14 straight games against Incheon Gulls."
  expect tab.texts(css(".kinds small"))[0] == "65"
  expect sentences(tab)[0] == best and tab.texts(css(".rarity b"))[0] == "74"
  expect follow_up(tab, best).ends_with(". A sweep would make it 16.")
  tab.click("Sentences in Korean")
  expect tab.texts(css(".follow-up"))[0].ends_with(". 이번에 스윕하면 16연승입니다.")

  tab.click("Sentences in English")
  tab.type("Find a fact", "away")
  expect follow_up(tab, "Incheon Gulls are 1 away from 150 games played.")
    == "The count stands at 149."
}

test "the search doesn't read what a sweep would make it" {
  tab = open_match([three_nil], "Owls", "Foxes")
  tab.type("Find a fact", "sweep")
  expect sentences(tab).is_empty()
}

test "the card, the sheet, the copy and the printout agree, in both languages" {
  (language, sentence, said) = each(
    ("English", three_straight, "{no_loss} A sweep would make it 6."),
    (
      "Korean",
      "Owls, 세트 3연승 중입니다.",
      "같은 조건에서 패배 기록은 없습니다. 이번에 스윕하면 6연승입니다.",
    ),
  )

  tab = open_match([three_nil], "Owls", "Foxes")
  tab.click("Sentences in {language}")
  tab.click("Add to sheet: {sentence}")
  expect follow_up(tab, sentence) == said
  go_to(tab, "Cue sheet")
  expect follow_up(tab, sentence) == said
  expect first_cue_copied(tab) == "1. {sentence} {said}"
  tab.set_printing(true)
  expect tab.is_visible(said)
}
