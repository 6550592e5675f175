import ./fixtures { date, log_of, series_on }

fn accept(entry: Entry) -> Series {
  var checker = Checker(log_of(["Owls Foxes bo1 W@Reef:Ann/Bo"]), date("2026-01-05"))
  checker.accept(entry)
}

fn typed(line: Str, day: Int = 5) -> Entry { Entry.of(series_on(day, line)) }

fn with_game(game: GameEntry) -> Entry {
  entry = typed("Owls Foxes bo3 W:Ann/Bo")
  Entry { ..entry, games: entry.games + [game] }
}

const good_game = GameEntry {
  arena: "Reef",
  winner: :red,
  blue_players: ["Ann"],
  red_players: ["Bo"],
}

test "names take the spelling that the log already has" {
  entry = Entry { ..typed("x FOXES bo3 W@reef:ANN,ann,Al/bo L:al/Bo"), blue: "\u{3000}owls " }
  expect accept(entry) == series_on(5, "Owls Foxes bo3 W@Reef:Ann,Al/Bo L:Al/Bo")
}

test "a name that's spaced another way takes the log's spelling" {
  var checker = Checker(log_of(["Owls Foxes bo1 W@Frost_Gate:Show_Maker/Bo"]), date("2026-01-05"))
  expect checker.accept(typed("Ow_ls Foxes bo1 W@FrostGate:showmaker/B\u{a0}o"))
    == series_on(5, "Owls Foxes bo1 W@Frost_Gate:Show_Maker/Bo")
}

test "spaces don't tell two names apart, but punctuation does" {
  expect accept(typed("KT_Rolster ktrolster bo1 W:Ann/Bo")) fails :same_team
  expect accept(typed("Owls Foxes bo1 W:Show_Maker/ShowMaker")) fails :on_both_sides(1)
  expect accept(typed("Gen.G GenG bo1 W:Ann/Bo")) == series_on(5, "Gen.G GenG bo1 W:Ann/Bo")
}

test "a series needs a believable date" {
  entry = typed("Owls Foxes bo1 W:Ann/Bo")
  expect accept(Entry { ..entry, day: none }) fails :no_date
  expect accept(Entry { ..entry, starts_at: none }) fails :no_date
  expect accept(Entry { ..entry, day: date("0026-01-05") }) fails :too_early
  expect accept(Entry { ..entry, day: date("2026-01-06") }) fails :in_future
}

test "a series needs two teams that are free to play" {
  entry = typed("Owls Foxes bo1 W:Ann/Bo")
  expect accept(Entry { ..entry, red: " " }) fails :no_team
  expect accept(Entry { ..entry, red: "OWLS" }) fails :same_team
  expect accept(typed("Elk foxes bo1 W:Cy/Bo", day: 1)) fails :double_booked("Foxes")
}

test "a series needs games, and none after it was won" {
  entry = typed("Owls Foxes bo5 W:Ann/Bo W:Ann/Bo L:Ann/Bo")
  expect accept(Entry { ..entry, games: [] }) fails :no_games
  expect accept(Entry { ..entry, best_of: :three }) fails :played_on
}

test "each game needs an arena, a winner and two separate lineups" {
  expect accept(with_game(good_game)).games.size == 2
  expect accept(with_game(GameEntry { ..good_game, arena: " " })) fails :no_arena(2)
  expect accept(with_game(GameEntry { ..good_game, winner: none })) fails :no_winner(2)
  expect accept(with_game(GameEntry { ..good_game, red_players: [" "] })) fails :no_players(2)
  expect accept(with_game(GameEntry { ..good_game, red_players: ["ann"] })) fails :on_both_sides(2)
  expect accept(with_game(GameEntry {
    ..good_game,
    red_players: [each("a;b", "a,b")],
  })) fails :separator_in_name(2)
}

test "a team is busy under any spelling that it was saved with" {
  log = log_of(["KT_Rolster Elk bo1 W:Ann/Cy", "KTRolster Elk bo1 W:Ann/Cy"])
  var checker = Checker(log, date("2026-01-05"))
  expect checker.accept(
    typed("ktrolster Foxes bo1 W:Ann/Bo", day: each(1, 2))
  ) fails :double_booked(_)
}
