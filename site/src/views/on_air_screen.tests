import test_tabs { css, wait }
import ../page_steps {
  aired, cues, drought, go_to, log_elsewhere, mark_used, open_with, season, sentences, streak,
  three_nil, three_straight, used,
}

with test_tabs

test "a fact that's used on air sinks to the bottom, and stays there after a reload" {
  tab = open_with(season)
  mark_used(tab, drought)
  tab.reload()
  wait(1s)
  expect sentences(tab).size == 4 and sentences(tab)[0] == streak
  expect tab.texts(css(".fact:last-child.used .sentence")) == [drought]

  tab.click("Mark unused: {drought}")
  expect sentences(tab)[0] == drought and tab.count(css(".used")) == 0
}

test "Undo takes back a slip" {
  tab = open_with(season)
  tab.click("Mark used: {drought}")
  tab.click("Undo")
  expect sentences(tab)[0] == drought
}

test "a double click doesn't mark the fact that moves up" {
  tab = open_with(season)
  for _ in 0..2 { tab.click(css(".fact:first-child [aria-label^=Mark]")) }
  expect used(tab) == [drought]
}

test "a streak that has grown comes back, and says that it aired before" {
  tab = open_with(season)
  tab.click("Mark used: {streak}")
  log_elsewhere(tab, 7, "Owls Foxes bo1 W:Ann/Bo")
  expect tab.count(css(".used")) == 0
  expect tab.texts(css(".fact:has(.aired) .sentence")) == ["Owls have won 5 straight games."]
  tab.click(css(".fact:has(.aired) .support button"))
  expect tab.texts(css(".workings b")) == ["+50", "+30", "−25"]
  expect tab.texts(css(".fact:has(.aired) .rarity b")) == ["55"]
}

test "the on-air screen lists what was said, newest first, and can forget it" {
  tab = open_with(season)
  for sentence in [drought, streak] {
    tab.click("Mark used: {sentence}")
    wait(1m)
  }

  expect aired(tab) == [streak, drought]
  tab.click("Forget “{drought}”")
  expect aired(tab) == [streak]
  go_to(tab, "Match desk")
  expect used(tab) == [streak]
}

test "the on-air screen says how to fill it" {
  tab = open_with(season, address: "/on-air")
  expect tab.has_text(css("main"), "Nothing yet.")
}

test "a streak that an older result lengthens keeps its cue, and still says that it aired" {
  tab = open_with(["Owls Elk bo1 L:Ann/Cy"])
  log_elsewhere(tab, 3, three_nil)
  tab.click("Add to sheet: {three_straight}")
  tab.click("Mark used: {three_straight}")
  log_elsewhere(tab, 2, "Owls Elk bo1 W:Ann/Cy")
  expect tab.texts(css(".fact:not(.used):has(.aired) .sentence")) == [streak]
  expect cues(tab) == [streak] and tab.count(css(".lapsed")) == 0
  tab.click("On the sheet: {streak}")
  expect cues(tab).is_empty() and tab.count(css(".lapsed")) == 0
}

test "a double click on the cue sheet leaves the fact marked as used" {
  tab = open_with(season)
  tab.click("Add to sheet: {streak}")
  tab.click("Open the cue sheet")
  tab.double_click(css("[aria-label^=Mark]"))
  wait(1s)
  expect used(tab) == [streak]
}

test "a double click on a button that turns into its opposite does what one click does" {
  set_time_limit(120s)
  (address, turn_on, turn_off) =
    each(("/sheet", "Mark used", "Mark unused"), ("/", "On the sheet", "Add to sheet"))
  tab = open_with(season)
  tab.click("Add to sheet: {streak}")
  tab.visit(address)
  wait(1s)
  for (pressed, shown) in [(turn_on, turn_off), (turn_off, turn_on)] {
    tab.double_click("{pressed}: {streak}")
    wait(1s)
    expect tab.is_visible("{shown}: {streak}")
  }
}
