// A series as it's typed or imported, and the checks that it has to pass to join the log.
import time
import ./logbook { Logbook }
import ./series { BestOf, Game, Series, Side, are_apart, can_be_played }
import ./spellings { Names, Spellings, key_of }

// An earlier date can only be a slip in the year, which would bury the result at the log's start.
const first_year = 1970

// This parts the players in an exported file, so it can't be in a player's name.
pub const player_separator = ';'

pub data GameEntry {
  arena: Text = "",
  winner: Side? = none,
  blue_players: List<Text> = [],
  red_players: List<Text> = [],
}

pub data Entry {
  id: Text,
  day: time.Date?,
  starts_at: time.TimeOfDay?,
  blue: Text = "",
  red: Text = "",
  best_of: BestOf = :three,
  games: List<GameEntry> = [],
}

pub type Problem =
  | no_date
  | too_early
  | in_future
  | no_team
  | same_team
  | double_booked(team: Text)
  | changed_elsewhere
  | no_games
  | played_on
  | no_arena(game: Int)
  | no_winner(game: Int)
  | no_players(game: Int)
  | on_both_sides(game: Int)
  | separator_in_name(game: Int)

pub fn Problem.message(self) -> Text {
  match self {
    :no_date => "Give the date and the time that the series began."
    :too_early => "Check the year, which is before {first_year}."
    :in_future => "That date hasn't come yet."
    :no_team => "Name both teams."
    :same_team => "A team can't play itself."
    :double_booked(team) => "{team} already have a series at that date and time."
    :changed_elsewhere => "Another tab has changed this series. Cancel, and open it again."
    :no_games => "Add at least one game."
    :played_on => "The series was won before its last game. Check the format, or remove a game."
    :no_arena(game) => "Game {game} needs an arena."
    :no_winner(game) => "Game {game} needs a winner."
    :no_players(game) => "Game {game} needs the players on both sides."
    :on_both_sides(game) => "Game {game} has a player on both sides."
    :separator_in_name(game) => "Game {game} has a player with a semicolon in their name."
  }
}

// Checks entries against the log, and against those that it has already accepted.
pub type Checker { today: time.Date, spellings: Spellings, bookings: Set<(Int, Text)> }

pub fn Checker.new(log: Logbook, today: time.Date) -> Checker {
  bookings = Set.of(log.series.flat_map(series => Side.all.map(side => booking(series, side))))
  Checker { today, spellings: Spellings(log), bookings }
}

// A team can't begin two series at once. They'd have no order, and nor would its streaks.
fn booking(series: Series, side: Side) -> (Int, Text) {
  (series.start(), key_of(series.team(side)))
}

fn Checker.busy_side(self, series: Series) -> Side? {
  Side.all.first_where(side => @bookings.has(booking(series, side)))
}

pub fn Checker.accept(edit self, entry: Entry) -> Series {
  claim if succeeds { result.games.size == entry.games.size }
  claim if succeeds {
    every at, game in result.games { entry.games[at].winner == game.winner }
  }

  (some(day), some(starts_at)) = (entry.day, entry.starts_at) else fail Problem.no_date
  if day.year < first_year { fail Problem.too_early }
  if day > @today { fail Problem.in_future }

  (blue, red) = (@spellings.teams.spell(entry.blue), @spellings.teams.spell(entry.red))
  if blue.is_empty() or red.is_empty() { fail Problem.no_team }
  if blue == red { fail Problem.same_team }

  var games = List<Game>()
  for at, game in entry.games { games.push(accept_game(game, at + 1, edit @spellings)) }
  if games.is_empty() { fail Problem.no_games }
  if not can_be_played(games, entry.best_of) { fail Problem.played_on }

  series = Series { id: entry.id, day, starts_at, blue, red, best_of: entry.best_of, games }
  if @busy_side(series) is some(side) { fail Problem.double_booked(series.team(side)) }
  for side in Side.all { @bookings.add(booking(series, side)) }
  series
}

// A deleted series in the spellings that the log has now, or none if another has taken its place.
pub fn restored(deleted: Series, log: Logbook) -> Series? {
  var checker = Checker(log, deleted.day)
  if checker.busy_side(deleted) is not none { return none }

  // One that was saved with the same name on both sides can't be respelled, but mustn't be lost.
  checker.accept(Entry.of(deleted)) catch _ { deleted }
}

fn accept_game(game: GameEntry, number: Int, edit spellings: Spellings) -> Game {
  arena = spellings.arenas.spell(game.arena)
  if arena.is_empty() { fail Problem.no_arena(number) }
  winner = game.winner else fail Problem.no_winner(number)
  blue_players = accept_lineup(game.blue_players, number, edit spellings.players)
  red_players = accept_lineup(game.red_players, number, edit spellings.players)
  if not are_apart(blue_players, red_players) { fail Problem.on_both_sides(number) }
  Game { arena, winner, blue_players, red_players }
}

// A lineup can't be left out, since a player's streak would then skip a game that they lost.
fn accept_lineup(typed: [Text], number: Int, edit names: Names) -> List<Text> {
  var lineup = List<Text>()
  for name in typed {
    player = names.spell(name)
    if player.has(player_separator) { fail Problem.separator_in_name(number) }
    if not player.is_empty() and not lineup.has(player) { lineup.push(player) }
  }

  if lineup.is_empty() { fail Problem.no_players(number) }
  lineup
}

pub fn Entry.of(series: Series) -> Entry {
  games = series.games.map(game => GameEntry {
    arena: game.arena,
    winner: game.winner,
    blue_players: game.blue_players,
    red_players: game.red_players,
  })

  Entry {
    id: series.id,
    day: series.day,
    starts_at: series.starts_at,
    blue: series.blue,
    red: series.red,
    best_of: series.best_of,
    games,
  }
}
