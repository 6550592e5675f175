// The checks that a typed or imported series has to pass to join the log.
import time
import ./entry { Entry, GameEntry, is_player_separator }
import ./logbook { Logbook }
import ./series { Game, NameKind, Series, Side, are_apart, can_be_played }
import ./specs/admission { adds_no_spelling, can_stand_beside, may_join }
import ./specs/as_typed { has_just, is_as_typed, is_game_for, is_lineup_for }
import ./spellings { Names, Spellings, key_of }

part specs/vouching

// An earlier date can only be a slip in the year, which would bury the result at the log's start.
pub const first_year = 1970

pub type Problem =
  | no_date
  | too_early
  | in_future
  | no_team
  | same_team
  | double_booked(team: Text)
  | id_taken
  | changed_elsewhere
  | no_games
  | played_on
  | no_arena(game: Int)
  | no_winner(game: Int)
  | no_players(game: Int)
  | on_both_sides(game: Int)
  | separator_in_name(game: Int)

// The entry as a series that may join this log.
pub fn checked(entry: Entry, log: Logbook, today: time.Date) -> Series {
  claim if succeeds { may_join([result], log) and is_as_typed(result, entry) }

  var checker = Checker(log, today)
  spec before = checker
  series = checker.accept(entry)
  proof vouches_for_one_more(before, checker, series, [], log)
  series
}

// Checks entries against the log, and against those that it has already accepted.
pub type Checker {
  today: time.Date,
  spellings: Spellings,
  bookings: Set<(Int, Text)>,
  ids: Set<Text>,
}

pub fn Checker.new(log: Logbook, today: time.Date) -> Checker {
  claim result.vouches_for([], log)

  var bookings = Set<(Int, Text)>(), ids = Set<Text>()
  for at, series in log.series {
    invariant every done in log.series[..at] {
      ids.has(done.id) and is_booked(done.value, bookings)
    }

    book(series.value, edit bookings)
    ids.add(series.id)
  }

  Checker { today, spellings: Spellings(log), bookings, ids }
}

pub fn Checker.accept(edit self, entry: Entry) -> Series {
  claim if succeeds { is_as_typed(result, entry) and @has_taken(result, old self) }

  (some(day), some(starts_at)) = (entry.day, entry.starts_at) else fail Problem.no_date
  if day.year < first_year { fail Problem.too_early }
  if day > @today { fail Problem.in_future }

  (blue, red) = (@spellings.teams.spell(entry.blue), @spellings.teams.spell(entry.red))
  if blue.is_empty() or red.is_empty() { fail Problem.no_team }
  if blue == red { fail Problem.same_team }

  var games = List<Game>()
  spec with_teams = @spellings
  for at, game in entry.games {
    invariant @spellings.keeps(with_teams) and games.size == at
    invariant every done, accepted in games {
      is_game_for(accepted, entry.games[done]) and is_game_spelled_by(accepted, @spellings)
    }

    games.push(accept_game(game, at + 1, edit @spellings))
  }

  if games.is_empty() { fail Problem.no_games }
  if not can_be_played(games, entry.best_of) { fail Problem.played_on }

  series = Series { id: entry.id, day, starts_at, blue, red, best_of: entry.best_of, games }
  if @busy_side(series) is some(side) { fail Problem.double_booked(series.team(side)) }
  if not @ids.add(series.id) { fail Problem.id_taken }
  book(series, edit @bookings)
  series
}

fn accept_game(game: GameEntry, number: Int, edit spellings: Spellings) -> Game {
  claim spellings.keeps(old spellings)
  claim if succeeds {
    is_game_for(result, game) and is_game_spelled_by(result, spellings)
  }

  arena = spellings.arenas.spell(game.arena)
  if arena.is_empty() { fail Problem.no_arena(number) }
  winner = game.winner else fail Problem.no_winner(number)
  blue_players = accept_lineup(game.blue_players, number, edit spellings.players)
  red_players = accept_lineup(game.red_players, number, edit spellings.players)
  if not are_apart(blue_players, red_players) { fail Problem.on_both_sides(number) }
  Game { arena, winner, blue_players, red_players }
}

// A lineup can't be left out, since a player's streak would then skip a game that they lost.
fn accept_lineup(typed: [Text], number: Int, edit names: Names) -> List<Text> {
  claim names.keeps(old names)
  claim if succeeds {
    is_lineup_for(result, typed) and every player in result { names.given(player) == player }
  }

  var lineup = List<Text>()
  for at, name in typed {
    invariant names.keeps(old names) and has_just(lineup, typed[..at])

    player = names.spell(name)
    if player.chars.any(letter => is_player_separator(letter)) {
      fail Problem.separator_in_name(number)
    }

    if not player.is_empty() and not lineup.has(player) { lineup.push(player) }
  }

  if lineup.is_empty() { fail Problem.no_players(number) }
  lineup
}

// A team can't begin two series at once. They'd have no order, and nor would its streaks.
pub fn booking(series: Series, side: Side) -> (Int, Text) {
  (series.start(), key_of(series.team(side)))
}

fn book(series: Series, edit bookings: Set<(Int, Text)>) {
  bookings.add(booking(series, :blue))
  bookings.add(booking(series, :red))
}

fn Checker.busy_side(self, series: Series) -> Side? {
  Side.all.first_where(side => @bookings.has(booking(series, side)))
}
