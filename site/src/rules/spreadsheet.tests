import ./checker { checked }
import ./fixtures { csv_file, csv_header, date, log_of, series_on }
import ./sample_league { sample_league }
import ./spellings { split_names }
import ../wording/refusal { file_reason }

fn read_rows(rows: [Str], log: Logbook) -> Import {
  read(csv_file(rows), log, date("2026-06-01"), "file")
}

fn answer(rows: [Str], log: Logbook = log_of(["Owls Foxes bo1 W:Ann/Bo"])) -> Text {
  _ = read_rows(rows, log) catch refusal { return file_reason(refusal) }
  "accepted"
}

fn without_ids(all: [Series]) -> List<Series> { all.map(series => Series { ..series, id: "" }) }

test "an exported log reads back the same, and adds nothing to itself" {
  league = sample_league()
  (log, today) = (Logbook(league), date("2027-01-01"))
  expect without_ids(read(write(log), log_of([]), today, "file").added) == without_ids(league)
  expect read(write(log), log, today, "file") == Import { added: [], already_logged: 186 }
}

test "the sample league, which is saved unchecked, has no clash and no split name" {
  log = Logbook(sample_league())
  expect log.clashes.is_empty()
  expect split_names(log.teams() + log.players() + log.arenas()).is_empty()
}

test "an import can't take the id of a series that's in the log" {
  log = Logbook(read_rows(["2026-01-01,17:00,Owls,Foxes,1,1,Dune,Owls,Ann,Bo"], log_of([])).added)
  expect answer(["2026-01-02,17:00,Owls,Foxes,1,1,Dune,Owls,Ann,Bo"], log: log)
    == "Owls vs Foxes on 2026-01-02: The log already has this series."
}

test "awkward names survive the trip" {
  log = log_of([`=SUM(1) "부산" bo1 W@a;b:-x,'y/@z`])
  expect not write(log).contains(",=")
  back = read(write(log), log_of([]), date("2026-06-01"), "file").added
  expect without_ids(back) == without_ids([log.series[0].value])
}

test "rows may be in any order, and spelled loosely" {
  rows = [
    "2026-01-02,9:30:15,owls,Elk,3,2,dune,ELK,ann; Al,Cy",
    "2026-01-02,9:30:15,Owls,Elk,3,1,Reef,Owls,Ann,cy",
  ]
  starts_at = time.TimeOfDay.of(9, 30, 0) else panic("that's a time")
  expect without_ids(read_rows(rows, log_of(["Owls Elk bo1 W:Ann/Cy"])).added)
    == without_ids([Series { ..series_on(2, "Owls Elk bo3 W@Reef:Ann/Cy L:Ann,Al/Cy"), starts_at }])
}

test "a lineup that has a player under two spellings is known again" {
  row = "2026-01-01,17:00,Owls,Foxes,1,1,Dune,Owls,Show Maker; ShowMaker,Bo"
  log = Logbook(read_rows([row], log_of([])).added)
  expect log.players() == ["Bo", "Show Maker"]
  expect read_rows([row], log) == Import { added: [], already_logged: 1 }
}

test "a lineup that ends in a semicolon is known again" {
  row = "2026-01-01,17:00,Owls,Foxes,1,1,Dune,Owls,Ann;,Bo"
  log = Logbook(read_rows([row], log_of([])).added)
  expect read_rows([row], log) == Import { added: [], already_logged: 1 }
}

test "a log that has two players as one name adds nothing to itself" {
  var series = series_on(1, "Owls Foxes bo1 W:Ann/Bo")
  series.games[0].blue_players = ["Ann, Al"]
  log = Logbook([series])
  expect read(write(log), log, date("2026-06-01"), "file")
    == Import { added: [], already_logged: 1 }
}

test "a file's own separator is the one in its header, whatever parts its lineups" {
  separator = each(",", ";", "\t")
  start = "{each("", "\u{feff}", "\r\n")}{csv_header}\r\n2026-01-01,17:00,Owls,Foxes,1,1,Dune,Owls,"
  file = "{start.replace(",", separator)}\"A; ;B\r\nC; ;D\r\nE; ;F, G\"{separator}Bo\r\n"
  expect without_ids(read(file, log_of([]), date("2026-06-01"), "file").added)
    == without_ids([series_on(1, "Owls Foxes bo1 W:A,B,C,D,E,F,G/Bo")])
}

table Parting | text: Str {
  semicolon   | ";"
  comma       | ", "
  line_break  | "\n"
  windows     | "\r\n"
  blank       | "; ;"
}

test "a cell lists the same players however they're parted" (
  partings: List<Parting>,
  last: Parting?,
) {
  players = List.filled_by(partings.size + 1, at => "Player {at}")
  var cell = copy players[0]
  for at, parting in partings { cell.add("{parting.text}{players[at + 1]}") }
  row = "2026-01-01,17:00,Owls,Foxes,1,1,Dune,Owls,\"{cell}{last?.text else ""}\",Bo"
  added = read_rows([row], log_of([])).added
  expect added[0].games[0].blue_players == players
  expect read_rows([row], Logbook(added)) == Import { added: [], already_logged: 1 }
}

type Key = Int where 0 <= it < 12

fn awkward_name(keys: [Key]) -> Text { keys.map(at => "a1 ,;\n\t\"'=-@"[at..at + 1]).join("") }

test "whatever the form saves comes back the same from a backup" (
  team: List<Key>,
  arena: List<Key>,
  players: List<List<Key>>,
) {
  game = GameEntry {
    arena: "{awkward_name(arena)}x",
    winner: :blue,
    blue_players: players.map(keys => awkward_name(keys)) + ["Ann"],
    red_players: ["Bo"],
  }

  plain = Entry.of(series_on(1, "Owls Foxes bo1 W"))
  (entry, today) =
    (Entry { ..plain, blue: "{awkward_name(team)}x", games: [game] }, date("2026-06-01"))
  series = checked(entry, log_of([]), today) catch :separator_in_name(_) { return }
  back = read(write(Logbook([series])), log_of([]), today, "file").added
  expect without_ids(back) == without_ids([series])
}

test "a series that's wrong is named, with the reason" {
  start = "Owls vs Foxes on 2026-01-01: "
  expect answer(["2026-01-01,20:00,Owls,Foxes,3,1,Dune,Owls,Ann,Bo"]) == "accepted"
  expect answer(["2026-01-01,20:00,Owls,Foxes,3,1,Dune,Elk,Ann,Bo"])
    == "{start}The winner of game 1 isn't one of its teams."
  expect answer(["2026-01-01,20:00,Owls,Foxes,3,2,Dune,Owls,Ann,Bo"])
    == "{start}Its games have to be numbered from 1, with none missing or repeated."
  expect answer(["2026-01-01,20:00,Owls,Foxes,2,1,Dune,Owls,Ann,Bo"])
    == "{start}Its best_of has to be 1, 3, 5 or 7, and the same for every game."
  expect answer(["2026-01-01,20:00,Owls,Foxes,3,1,Dune,Owls,,Bo"])
    == "{start}Game 1 needs the players on both sides."
  expect answer(["2026-01-01,soon,Owls,Foxes,3,1,Dune,Owls,Ann,Bo"])
    == "{start}Give the date and the time that the series began."
}

test "of two series that are wrong, the first in the file is named" {
  no_arena = "2026-01-03,17:00,Owls,Elk,1,1,,Owls,Ann,Cy"
  misnumbered = "2026-01-02,17:00,Owls,Yaks,1,2,Dune,Owls,Ann,Di"
  expect answer([no_arena, misnumbered]).starts_with("Owls vs Elk")
  expect answer([misnumbered, no_arena]).starts_with("Owls vs Yaks")
}

test "a file can't overwrite a series, or have a team in two places" {
  expect answer(["2026-01-01,17:00,Owls,Foxes,1,1,Dune,Foxes,Ann,Bo"])
    .ends_with("Owls already have a series at that date and time.")
  expect answer([
    "2026-01-02,17:00,Owls,Foxes,1,1,Dune,Owls,Ann,Bo",
    "2026-01-02,17:00,Elk,Foxes,1,1,Dune,Elk,Cy,Bo",
  ]).ends_with("Foxes already have a series at that date and time.")
}

test "no text makes the reader panic" (text: Text) {
  _ = read_rows([text], log_of([])) catch _ { return }
}

// The Owls beat the Foxes in a best-of-one, unless this says what's different.
table Meeting | day: Int | line: Str {
  plain       | 1        | "Owls Foxes bo1 W:Ann,Al/Bo"
  next_day    | 2        | "Owls Foxes bo1 W:Ann,Al/Bo"
  lost        | 1        | "Owls Foxes bo1 L:Ann,Al/Bo"
  on_reef     | 1        | "Owls Foxes bo1 W@Reef:Ann,Al/Bo"
  without_al  | 1        | "Owls Foxes bo1 W:Ann/Bo"
  longer      | 1        | "Owls Foxes bo3 W:Ann,Al/Bo"
  against_elk | 1        | "Owls Elk bo1 W:Ann,Al/Bo"
}

type Hour = Int where 12 <= it <= 17

// The Owls are in every meeting, so they have no more than one at each hour.
fn log_with(meetings: [(Hour, Meeting)]) -> Logbook {
  Logbook(meetings.map(((hour, meeting)) => Series {
    ..series_on(meeting.day, meeting.line),
    id: "s{hour}",
    starts_at: time.TimeOfDay.of(hour, 0, 0) else panic("that's a time"),
  }))
}

test "a backup restores in full, and adds nothing to its own log however the times have changed" (
  meetings: Map<Hour, Meeting>,
  corrections: List<(Hour, Hour)>,
) {
  var corrected = copy meetings
  for (from, to) in corrections {
    if not corrected.has(to) and corrected.swap_remove(from) is some(moved) {
      corrected[to] = moved
    }
  }

  then = log_with(meetings.map((hour, meeting) => (hour, meeting)))
  now = log_with(corrected.map((hour, meeting) => (hour, meeting)))
  (backup, today) = (write(then), date("2026-06-01"))
  expect without_ids(read(backup, log_of([]), today, "file").added)
    == without_ids(then.series.map(series => series.value))
  found = read(backup, now, today, "file") catch _ { return }
  expect found.added.is_empty()
}

// What the log and the file have at one hour.
type Slot = logged(Meeting) | filed(Meeting) | both(Meeting)

test "a file is refused just when it adds a series that's logged at another time of day" (
  slots: Map<Hour, Slot>,
  is_shouted: Bool,
) {
  var logged = List<(Hour, Meeting)>(), filed = List<(Hour, Meeting)>()
  for hour, slot in slots {
    if slot is :logged(meeting) | :both(meeting) { logged.push((hour, meeting)) }
    if slot is :filed(meeting) | :both(meeting) { filed.push((hour, meeting)) }
  }

  added = filed.filter(it => not logged.has(it))
  is_retimed = added.any(new => logged.any(it => it.1 == new.1 and not filed.has(it)))
  var file = write(log_with(filed))
  if is_shouted {
    file = file.replace("Owls", "O WLS").replace("Ann; Al", "AL; ANN")
  }

  found = read(file, log_with(logged), date("2026-06-01"), "file") catch refused {
    expect is_retimed and file_reason(refused).contains("rematch")
    return
  }

  expect not is_retimed and found.added.size == added.size
}
