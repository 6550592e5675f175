// What the page says of a streak and its record.
import test_tabs { BrowserTab, css }
import ../page_steps { first_cue_copied, follow_up, go_to, import_series, open_with, three_nil }

with test_tabs

// Opens the streak, whose own games come first.
fn heading_over_record(tab: BrowserTab, sentence: Str) -> Text {
  tab.type("Find a fact", sentence)
  tab.click(css(".support button"))
  tab.texts(css(".evidence h3"))[1]
}

const two_nil = "Owls Foxes bo3 W:Ann/Bo W:Ann/Bo"

test "a streak that's level with the league's longest would pass it with one more" {
  tab = open_with([
    "Elk Yaks bo5 W:Cy/Di W:Cy/Di W:Cy/Di",
    "Elk Yaks bo3 W:Cy/Di W:Cy/Di",
    three_nil,
    two_nil,
  ])

  streak = "Owls have won 5 straight games."
  expect follow_up(tab, streak)
    == "One more would pass the league's longest streak: 5, by Elk. A sweep would make it 7."
  tab.click("Sentences in Korean")
  expect follow_up(tab, "Owls, 세트 5연승 중입니다.")
    == "한 번 더 이기면 리그 최다 기록(Elk, 5연승)을 넘어섭니다. 이번에 스윕하면 7연승입니다."
  tab.click("Sentences in English")
  expect heading_over_record(tab, streak) == "The record, by Elk"
}

test "a streak that's well short of the league's longest can have passed the team's own" {
  elk_sweep = "Elk Yaks bo7 W:Cy/Di W:Cy/Di W:Cy/Di W:Cy/Di"
  loss = "Owls Foxes bo1 L:Ann/Bo"
  tab = open_with([elk_sweep, elk_sweep, three_nil, two_nil, loss, three_nil, three_nil])
  streak = "Owls have won 6 straight games."
  expect follow_up(tab, streak)
    == "That has passed their previous longest such streak: 5. A sweep would make it 8."
  expect heading_over_record(tab, streak) == "The record, by Owls"
}

test "a run that came after the league's longest is the next longest, and never a record" {
  four_nil = "Owls Foxes bo7 W:Ann/Bo W:Ann/Bo W:Ann/Bo W:Ann/Bo"
  tab = open_with([
    "Yaks Foxes bo5 W:Di/Bo W:Di/Bo W:Di/Bo",
    "Yaks Foxes bo3 W:Di/Bo W:Di/Bo",
    "Yaks Foxes bo1 L:Di/Bo",
    four_nil,
    four_nil,
  ])

  streak = "Owls have won 8 straight games."
  expect follow_up(tab, streak)
    == "That's the league's longest streak. The next longest is 5, by Yaks. A sweep would make it 10."
  tab.click("Add to sheet: {streak}")
  elk_sweep = "Elk Yaks bo5 W:Cy/Di W:Cy/Di W:Cy/Di"
  import_series(tab, [(6, elk_sweep), (7, elk_sweep)])

  said =
    "That's the league's longest streak. The next longest is 6, by Elk. A sweep would make it 10."
  go_to(tab, "Match desk")
  expect follow_up(tab, streak) == said
  expect heading_over_record(tab, streak) == "The next longest, by Elk"
  go_to(tab, "Cue sheet")
  expect follow_up(tab, streak) == said and first_cue_copied(tab) == "1. {streak} {said}"

  tab.click("Sentences in Korean")
  expect first_cue_copied(tab)
    == "1. Owls, 세트 8연승 중입니다. 리그 최다 연승 기록입니다. 그다음으로 긴 기록은 6연승(Elk)입니다. 이번에 스윕하면 10연승입니다."
}

test "the league's longest drought is told in the same way" {
  tab = open_with([
    "Elk Yaks bo5 W:Cy/Di W:Cy/Di W:Cy/Di",
    "Elk Yaks bo3 W:Cy/Di W:Cy/Di",
    "Elk Foxes bo5 W:Cy/Bo W:Cy/Bo W:Cy/Bo",
    three_nil,
  ])

  expect follow_up(tab, "Foxes have lost 6 straight games.")
    == "That's the league's longest drought. The next longest is 5, by Yaks. Being swept would make it 8."
  tab.click("Sentences in Korean")
  expect follow_up(tab, "Foxes, 세트 6연패 중입니다.")
    == "리그 최다 연패 기록입니다. 그다음으로 긴 기록은 5연패(Yaks)입니다. 이번에 스윕당하면 8연패입니다."
}
