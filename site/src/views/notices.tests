// Each warning has to reach whoever relies on the facts: on screen, on paper and in the copy.
import json
import test_tabs { BrowserTab, css, wait }
import ../page_steps {
  copy_sheet, go_to, import_rows, log_elsewhere, open_sample, open_with, save_unchecked, screens,
  three_nil, three_straight,
}
import ../rules/airing { Airing }
import ../rules/fixtures { date, log_of, owls_and_foxes }
import ../rules/search { search }

with test_tabs

// The lines of the copy that are between its title and its first fact.
fn copied_warnings(tab: BrowserTab) -> List<Text> {
  (above, some(_)) = copy_sheet(tab).cut_text("\n1. ") else panic("the copy has no fact")
  above.lines()[1..].filter(line => not line.is_blank()).map(line => "{line.trim()}")
}

test "the copy warns of a name that's spelled in two ways, in the sheet's language" {
  tab = open_with([
    "Owls Elk bo3 W:Ann/Cy W:Ann/Cy",
    "owls Elk bo1 L:Ann/Cy",
    "Owls Foxes bo3 W:Ann/Bo W:Ann/Bo",
  ])

  tab.click("Bo5")
  tab.click("Add to sheet: Owls have won 4 straight games.")
  expect copied_warnings(tab) == [
    "Warning: these facts may be false. Some names are spelled in more than one way.",
    "- The team “Owls” and “owls”",
  ]

  tab.click("Sentences in Korean")
  expect copied_warnings(tab) == [
    "주의: 아래 내용은 사실과 다를 수 있습니다. 표기가 둘 이상인 이름이 있습니다.",
    "- 팀 “Owls”, “owls”",
  ]
}

test "the copy warns of a clash, until it's corrected" {
  tab = open_with([three_nil])
  tab.click("Bo5")
  tab.click("Add to sheet: {three_straight}")
  go_to(tab, "Results")
  import_rows(tab, ["2026-01-01,17:00,Elk,Yaks,1,1,Dune,Elk,Cy,Ann"])
  expect copied_warnings(tab) == [
    "Warning: these facts may be false. Some series begin at the same moment, with a team or a player in both.",
    "- Ann, 1 Jan 2026 17:00: Elk vs Yaks, and Owls vs Foxes",
  ]

  tab.click("Sentences in Korean")
  expect copied_warnings(tab) == [
    "주의: 아래 내용은 사실과 다를 수 있습니다. 같은 시각에 시작한 매치에 같은 팀이나 선수가 기록되어 있습니다.",
    "- Ann, 2026년 1월 1일 17:00: Elk vs Yaks 및 Owls vs Foxes",
  ]

  tab.click("Sentences in English")
  go_to(tab, "Results")
  tab.click("Edit Elk vs Yaks, 1 Jan 2026 17:00")
  tab.type("Start", "20:00")
  tab.click("Save")
  expect copy_sheet(tab) == """
    Owls vs Foxes

    1. Owls have won 3 straight games. There's no such loss on record. A sweep would make it 6.
       - 1 Jan 2026 · Won game 3 vs Foxes · Dune
       - 1 Jan 2026 · Won game 2 vs Foxes · Dune
       - 1 Jan 2026 · Won game 1 vs Foxes · Dune

    """
}

test "the copy warns of a series that can't be read" {
  tab = open_with([three_nil])
  tab.click("Add to sheet: {three_straight}")
  tab.store_file("series/damaged", "\{}")
  wait(1s)
  expect copied_warnings(tab)
    == ["Warning: these facts may be false. 1 saved series couldn't be read."]
  tab.click("Sentences in Korean")
  expect copied_warnings(tab)
    == ["주의: 아래 내용은 사실과 다를 수 있습니다. 저장된 매치 1건을 읽지 못했습니다."]
}

test "the copy says that the sample league is made up, in the sheet's language" {
  tab = open_sample()
  tab.click("Start with the top five")
  expect copied_warnings(tab) == ["Warning: these facts may be false. This is a made-up league."]
  tab.click("Sentences in Korean")
  expect copied_warnings(tab)
    == ["주의: 아래 내용은 사실과 다를 수 있습니다. 실제가 아닌 가상의 리그입니다."]
}

test "every screen warns of an airing that can't be read, and the copy doesn't" {
  tab = open_with([three_nil])
  tab.click("Add to sheet: {three_straight}")
  for key in ["series/damaged", "airings/damaged"] { tab.store_file(key, "\{}") }
  wait(1s)
  for screen in screens {
    go_to(tab, screen)
    expect tab.texts(css("main > [role=alert]")) == [
      "1 saved series couldn't be read. Any count here may be missing results.",
      "1 saved airing couldn't be read. A fact that was used on air may show as fresh.",
    ]
  }

  expect copied_warnings(tab)
    == ["Warning: these facts may be false. 1 saved series couldn't be read."]
}

type Fault =
  | split_team
  | split_player
  | split_arena
  | team_clash
  | player_clash
  | unreadable
  | unreadable_rename

type Faults = List<Fault> where it.size <= 12

// Each fault has its own day and its own names, and leaves the Owls' streak standing.
fn add_fault(tab: BrowserTab, day: Int, fault: Fault) {
  other = match fault {
    :split_team => "e_lk{day} Bats{day} bo1 W:Ed{day}/Flo{day}"
    :split_player => "Bats{day} Cats{day} bo1 W:C\u{200b}y{day}/Flo{day}"
    :split_arena => "Bats{day} Cats{day} bo1 W@REEF{day}:Ed{day}/Flo{day}"
    :team_clash => "Bats{day} Elk{day} bo1 W:Ed{day}/Flo{day}"
    :player_clash => "Bats{day} Cats{day} bo1 W:Ed{day}/Di{day}"
    :unreadable => return tab.store_file("series/damaged{day}", "\{}")
    :unreadable_rename => return tab.store_file("renames/damaged{day}", "\{}")
  }

  log_elsewhere(tab, day, "Elk{day} Yaks{day} bo1 W@Reef{day}:Cy{day}/Di{day}")
  save_unchecked(tab, "t{day}", day, other)
}

// It goes by whatever the screen warns of, so it will also hold a new kind of warning to this.
test "whatever is wrong with the log, the copy warns of all that the screen does" (faults: Faults) {
  set_time_limit(120s)
  tab = open_with([], address: "/sheet")
  log_elsewhere(tab, 20, three_nil)
  tab.click("Start with the top five")
  sound = copy_sheet(tab)
  for at, fault in faults { add_fault(tab, at + 1, fault) }
  wait(1s)
  alerts = tab.texts(css("main > [role=alert]"))
  details = tab.texts(css("main > [role=alert] li"))
  expect alerts.is_empty() == faults.is_empty()

  var expected = List<Text>()
  for alert in alerts {
    expected.push("Warning: these facts may be false. {alert.cut('.').0}.")
    expected.append(details.filter(it => alert.contains(it)).map(it => "- {it}"))
  }

  expect copied_warnings(tab) == expected
  expect copy_sheet(tab).ends_with(sound.cut('\n').1 else panic("the copy has a title"))
}

test "the copy lists as many clashes as the screen does, and each kind of name in Korean" {
  tab = open_with([], address: "/sheet")
  log_elsewhere(tab, 20, three_nil)
  tab.click("Start with the top five")
  for at, fault in [Fault.split_player, :split_arena] + List.filled(7, Fault.team_clash) {
    add_fault(tab, at + 1, fault)
  }

  tab.click("Sentences in Korean")
  lines = copied_warnings(tab)
  expect lines[1..3] == ["- 선수 “Cy1”, “C□y1”", "- 맵 “Reef2”, “REEF2”"]
  expect lines.size == 10 and lines[9] == "- 외 2건"
}

test "the printout warns of all that the screen does" {
  tab = open_with([], address: "/sheet")
  log_elsewhere(tab, 20, three_nil)
  tab.click("Start with the top five")
  for at, fault in Fault.all { add_fault(tab, at + 1, fault) }
  wait(1s)
  alerts = tab.texts(css("main > [role=alert]"))
  expect alerts.size == 4
  tab.set_printing(true)
  expect tab.texts(css("main > [role=alert]")) == alerts and not tab.is_visible("Copy as text")
}

type Damage = intact | cut_short(u8) | not_text | from_a_later_version
type Damages = List<Damage> where it.size <= 6

test "every saved airing is either listed or counted in the warning" (damages: Damages) {
  set_time_limit(120s)
  log = log_of([three_nil])
  fact = search(log, owls_and_foxes(log))[0]
  tab = open_with([three_nil], address: "/on-air")
  for at, damage in damages {
    saved = json.encode(Airing("a{at}", date("2026-01-02").start_of_day(), "Said.", fact))
    contents: List<u8> = match damage {
      :intact => saved.bytes
      :cut_short(size) => saved.bytes[..Int(size) % saved.size]
      :not_text => [0xff, 0xfe]
      :from_a_later_version => saved.replace("streak", "rivalry").bytes
    }

    tab.store_file("airings/a{at}", contents)
  }

  wait(1s)
  intact = damages.count(damage => damage == :intact)
  expect tab.count(css("tbody [aria-label^=Forget]")) == intact
  counts = tab.texts(css("main > [role=alert]")).map(alert => alert.cut(' ').0.to_int())
  expect counts == if intact == damages.size { [] } else { [some(damages.size - intact)] }
}
