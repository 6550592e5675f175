// A series as it's typed or imported, and the checks that it has to pass to join the log.
import time
import ./logbook { Logbook }
import ./series { BestOf, Game, NameKind, Series, Side, are_apart, can_be_played }
import ./specs/admission { adds_no_spelling, can_stand_beside, may_join }
import ./spellings { Names, Spellings, key_of, tidy }

// An earlier date can only be a slip in the year, which would bury the result at the log's start.
pub const first_year = 1970

// These part the players in a file, as they do in the form, so they can't be in a player's name.
pub fn is_player_separator(letter: Char) -> Bool { letter is ';' | ',' | '\n' }

pub data GameEntry {
  arena: Text = "",
  winner: Side? = none,
  blue_players: List<Text> = [],
  red_players: List<Text> = [],
}

pub data Entry {
  id: Text,
  day: time.Date?,
  starts_at: time.TimeOfDay?,
  blue: Text = "",
  red: Text = "",
  best_of: BestOf = :three,
  games: List<GameEntry> = [],
}

pub type Problem =
  | no_date
  | too_early
  | in_future
  | no_team
  | same_team
  | double_booked(team: Text)
  | id_taken
  | changed_elsewhere
  | no_games
  | played_on
  | no_arena(game: Int)
  | no_winner(game: Int)
  | no_players(game: Int)
  | on_both_sides(game: Int)
  | separator_in_name(game: Int)

// Checks entries against the log, and against those that it has already accepted.
pub type Checker {
  today: time.Date,
  spellings: Spellings,
  bookings: Set<(Int, Text)>,
  ids: Set<Text>,
}

pub fn Checker.new(log: Logbook, today: time.Date) -> Checker {
  claim result.vouches_for([], log)

  var bookings = Set<(Int, Text)>(), ids = Set<Text>()
  for at, series in log.series {
    invariant every done in log.series[..at] {
      ids.has(done.id) and is_booked(done.value, bookings)
    }

    book(series.value, edit bookings)
    ids.add(series.id)
  }

  Checker { today, spellings: Spellings(log), bookings, ids }
}

// These series may join the log, and the checker knows enough of both to judge another.
pub spec fn Checker.vouches_for(self, added: [Series], log: Logbook) -> Bool {
  may_join(added, log)
    and @spellings.follows(log)
    and (every series in log.series { @has_booked(series.value) })
    and every series in added { @has_booked(series) and is_spelled_by(series, @spellings) }
}

spec fn Checker.has_booked(self, series: Series) -> Bool {
  @ids.has(series.id) and is_booked(series, @bookings)
}

spec fn is_booked(series: Series, bookings: Set<(Int, Text)>) -> Bool {
  bookings.has((series.start(), key_of(series.blue)))
    and bookings.has((series.start(), key_of(series.red)))
}

spec fn is_spelled_by(series: Series, spellings: Spellings) -> Bool {
  every kind: NameKind {
    every name: Text {
      if series.mentions(kind, name) { spellings.given(kind, name) == name }
    }
  }
}

// The checker has taken in a series that was new to it, and has forgotten nothing.
pub spec fn Checker.has_taken(self, series: Series, before: Checker) -> Bool {
  @has_booked(series)
    and is_spelled_by(series, @spellings)
    and @spellings.keeps(before.spellings)
    and (every id in before.ids { id != series.id and @ids.has(id) })
    and (every booked in before.bookings { @bookings.has(booked) })
    and every side: Side {
      not before.bookings.has((series.start(), key_of(series.team(side))))
    }
}

pub proof fn vouches_for_one_more(
  before: Checker,
  after: Checker,
  series: Series,
  added: [Series],
  log: Logbook,
) {
  require before.vouches_for(added, log) and after.has_taken(series, before)
  claim after.vouches_for(added + [series], log)

  prove after.spellings.follows(log)
  prove every one in added { is_spelled_by(one, after.spellings) } by {
    stays_spelled(one, before.spellings, after.spellings)
  }

  one_speller_adds_none(added + [series], after.spellings, log)
  prove every one in added { can_stand_beside(series, one) }
  prove every one in log.series { can_stand_beside(series, one.value) }
}

proof fn stays_spelled(series: Series, before: Spellings, after: Spellings) {
  require is_spelled_by(series, before) and after.keeps(before)
  claim is_spelled_by(series, after)
}

proof fn one_speller_adds_none(added: [Series], spellings: Spellings, log: Logbook) {
  require spellings.follows(log) and every one in added { is_spelled_by(one, spellings) }
  claim adds_no_spelling(added, log)
}

// A team can't begin two series at once. They'd have no order, and nor would its streaks.
fn booking(series: Series, side: Side) -> (Int, Text) {
  (series.start(), key_of(series.team(side)))
}

fn book(series: Series, edit bookings: Set<(Int, Text)>) {
  bookings.add(booking(series, :blue))
  bookings.add(booking(series, :red))
}

pub fn share_a_booking(a: Series, b: Series) -> Bool {
  a.start() == b.start()
    and Side.all.any(ours => Side.all.any(theirs => booking(a, ours) == booking(b, theirs)))
}

fn Checker.busy_side(self, series: Series) -> Side? {
  Side.all.first_where(side => @bookings.has(booking(series, side)))
}

// Nothing has changed but how the names are spelled.
pub spec fn is_as_typed(series: Series, entry: Entry) -> Bool {
  series.id == entry.id
    and entry.day == series.day
    and entry.starts_at == series.starts_at
    and series.best_of == entry.best_of
    and is_name_for(series.blue, entry.blue)
    and is_name_for(series.red, entry.red)
    and series.games.size == entry.games.size
    and every at, game in series.games { is_game_for(game, entry.games[at]) }
}

spec fn is_game_for(game: Game, typed: GameEntry) -> Bool {
  typed.winner == game.winner
    and is_name_for(game.arena, typed.arena)
    and is_lineup_for(game.blue_players, typed.blue_players)
    and is_lineup_for(game.red_players, typed.red_players)
}

// It has someone in it, and just those who were typed, apart from a blank.
spec fn is_lineup_for(lineup: [Text], typed: [Text]) -> Bool {
  not lineup.is_empty() and has_just(lineup, typed)
}

spec fn has_just(lineup: [Text], typed: [Text]) -> Bool {
  (every player in lineup {
    any name in typed { is_name_for(player, name) }
  })
    and every name in typed {
      is_name_for("", name) or any player in lineup { is_name_for(player, name) }
    }
}

spec fn is_name_for(spelling: Text, typed: Text) -> Bool { key_of(spelling) == key_of(tidy(typed)) }

pub fn Checker.accept(edit self, entry: Entry) -> Series {
  claim if succeeds { is_as_typed(result, entry) and @has_taken(result, old self) }

  (some(day), some(starts_at)) = (entry.day, entry.starts_at) else fail Problem.no_date
  if day.year < first_year { fail Problem.too_early }
  if day > @today { fail Problem.in_future }

  (blue, red) = (@spellings.teams.spell(entry.blue), @spellings.teams.spell(entry.red))
  if blue.is_empty() or red.is_empty() { fail Problem.no_team }
  if blue == red { fail Problem.same_team }

  var games = List<Game>()
  spec with_teams = @spellings
  for at, game in entry.games {
    invariant @spellings.keeps(with_teams) and games.size == at
    invariant every done, accepted in games {
      is_game_for(accepted, entry.games[done]) and is_game_spelled_by(accepted, @spellings)
    }

    games.push(accept_game(game, at + 1, edit @spellings))
  }

  if games.is_empty() { fail Problem.no_games }
  if not can_be_played(games, entry.best_of) { fail Problem.played_on }

  series = Series { id: entry.id, day, starts_at, blue, red, best_of: entry.best_of, games }
  if @busy_side(series) is some(side) { fail Problem.double_booked(series.team(side)) }
  if not @ids.add(series.id) { fail Problem.id_taken }
  book(series, edit @bookings)
  series
}

// The entry as a series that may join this log.
pub fn checked(entry: Entry, log: Logbook, today: time.Date) -> Series {
  claim if succeeds { may_join([result], log) and is_as_typed(result, entry) }

  var checker = Checker(log, today)
  spec before = checker
  series = checker.accept(entry)
  proof vouches_for_one_more(before, checker, series, [], log)
  series
}

// A deleted series in the spellings that the log has now, or none if another has taken its place.
// `log_then` is the log that it was deleted from.
pub fn restored(deleted: Series, log_then: Logbook, log: Logbook) -> Series? {
  claim (result is none) == any logged in log.series {
    logged.id == deleted.id
      or not (log_then.series.has(logged) or can_stand_beside(deleted, logged.value))
  }

  claim if result is some(series) {
    series == deleted or (is_as_typed(series, Entry.of(deleted)) and may_join([series], log))
  }

  is_displaced = log.series.any(logged => {
    logged.id == deleted.id
      or (share_a_booking(deleted, logged.value) and not log_then.series.has(logged))
  })

  if is_displaced { return none }

  // One that was in a clash, or has the same name on both sides, can't pass, but mustn't be lost.
  checked(Entry.of(deleted), log, deleted.day) catch _ { deleted }
}

spec fn is_game_spelled_by(game: Game, spellings: Spellings) -> Bool {
  spellings.arenas.given(game.arena) == game.arena
    and every player in game.blue_players + game.red_players {
      spellings.players.given(player) == player
    }
}

fn accept_game(game: GameEntry, number: Int, edit spellings: Spellings) -> Game {
  claim spellings.keeps(old spellings)
  claim if succeeds {
    is_game_for(result, game) and is_game_spelled_by(result, spellings)
  }

  arena = spellings.arenas.spell(game.arena)
  if arena.is_empty() { fail Problem.no_arena(number) }
  winner = game.winner else fail Problem.no_winner(number)
  blue_players = accept_lineup(game.blue_players, number, edit spellings.players)
  red_players = accept_lineup(game.red_players, number, edit spellings.players)
  if not are_apart(blue_players, red_players) { fail Problem.on_both_sides(number) }
  Game { arena, winner, blue_players, red_players }
}

// A lineup can't be left out, since a player's streak would then skip a game that they lost.
fn accept_lineup(typed: [Text], number: Int, edit names: Names) -> List<Text> {
  claim names.keeps(old names)
  claim if succeeds {
    is_lineup_for(result, typed) and every player in result { names.given(player) == player }
  }

  var lineup = List<Text>()
  for at, name in typed {
    invariant names.keeps(old names) and has_just(lineup, typed[..at])

    player = names.spell(name)
    if player.chars.any(letter => is_player_separator(letter)) {
      fail Problem.separator_in_name(number)
    }

    if not player.is_empty() and not lineup.has(player) { lineup.push(player) }
  }

  if lineup.is_empty() { fail Problem.no_players(number) }
  lineup
}

pub fn Entry.of(series: Series) -> Entry {
  games = series.games.map(game => GameEntry {
    arena: game.arena,
    winner: game.winner,
    blue_players: game.blue_players,
    red_players: game.red_players,
  })

  Entry {
    id: series.id,
    day: series.day,
    starts_at: series.starts_at,
    blue: series.blue,
    red: series.red,
    best_of: series.best_of,
    games,
  }
}
