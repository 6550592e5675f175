// An outing is one thing that a streak can count: a single game, or a whole series, as one of its
// two sides saw it.
import ./logbook { Logbook }
import ./series { Game, Series, Side }

pub type Unit = games | series
pub type Part = game(position: Size) | whole

pub data Outing { series: Frozen<Series>, side: Side, part: Part }
  where has_result(@series.value, @part)

// The games of an unfinished series count, but the series itself doesn't yet.
pub fn has_result(series: Series, part: Part) -> Bool {
  match part {
    :game(position) => position < series.games.size
    :whole => series.is_finished()
  }
}

pub fn Outing.unit(self) -> Unit {
  if @part is :whole { :series } else { :games }
}

pub fn Outing.team(self) -> Str { @series.team(@side) }

pub fn Outing.opponent(self) -> Str { @series.team(@side.other()) }

pub fn Outing.game(self) -> read Game? {
  :game(position) = @part else return none
  @series.games[position]
}

pub fn Outing.is_won(self) -> Bool {
  match @part {
    :game(position) => @series.games[position].winner == @side
    :whole => @series.is_won_by(@side)
  }
}

// Whether `player` was in this game's lineup for `side`. A whole series has no one lineup.
pub fn Outing.fields(self, player: Str, side: Side) -> Bool {
  @game() is some(game) and game.players(side).any(name => name == player)
}

pub fn Outing.arenas(self) -> List<Text> {
  if @game() is some(game) { [game.arena] } else { @series.games.map(game => game.arena) }
}

// Names a game, in the same way for both of its sides.
pub data GameId { series: Text, position: Size }

pub spec fn Outing.includes(self, id: GameId) -> Bool {
  id.series == @series.id
    and id.position < @series.games.size
    and if @part is :game(position) { id.position == position }
}

pub spec fn Outing.ids(self) -> [GameId] {
  claim every id: GameId { result.has(id) == @includes(id) }
  claim every later in 0..result.size {
    every earlier in 0..later { result[earlier].position < result[later].position }
  }

  if @part is :game(position) { return [GameId { series: @series.id, position }] }
  range_list(0, @series.games.size).map(position => GameId { series: @series.id, position })
}

pub spec fn ids_of(outings: [Outing]) -> [GameId] { outings.flat_map(outing => outing.ids()) }

// The games that this outing is made of.
pub fn Outing.game_ids(self) -> List<GameId> {
  claim result == @ids()

  match @part {
    :game(position) => [GameId { series: @series.id, position }]
    :whole =>
      List.filled_by(@series.games.size, position => GameId { series: @series.id, position })
  }
}

// Every game and every finished series in the log, from each side, and oldest first.
pub fn all_outings(log: Logbook) -> List<Outing> {
  claim every outing: Outing { result.has(outing) == log.series.has(outing.series) }
  claim is_oldest_first(result)
  claim is_in_log_order(result, log)

  var outings = List<Outing>()
  for at, series in log.series {
    invariant is_in_log_order(outings, log)
    invariant every outing in outings { log.place_of(outing.series.id) < at }

    prove log.place_of(series.id) == at
    outings.append(outings_in(series))
  }

  outings
}

pub spec fn is_oldest_first(outings: [Outing]) -> Bool {
  every later in 0..outings.size {
    every earlier in 0..later {
      outings[earlier].series.start() <= outings[later].series.start()
    }
  }
}

// Series by series as the log has them, and within a series, step by step.
pub spec fn is_in_log_order(outings: [Outing], log: Logbook) -> Bool {
  every later in 0..outings.size {
    every earlier in 0..later { outings[earlier].precedes(outings[later], log) }
  }
}

pub spec fn Outing.precedes(self, other: Outing, log: Logbook) -> Bool {
  log.place_of(@series.id) < log.place_of(other.series.id)
    or (@series == other.series and @step() < other.step())
}

// Each game comes in its turn, once for each side, and then the series as a whole.
pub spec fn Outing.step(self) -> Int {
  turn = if @part is :game(position) { position } else { @series.games.size }
  2 * turn + Int(@side == :red)
}

pub fn outings_in(series: Frozen<Series>) -> List<Outing> {
  claim every outing: Outing { result.has(outing) == (outing.series == series) }
  claim every at, outing in result { outing.step() == at }

  var outings = List<Outing>()
  for position in 0..series.games.size {
    invariant every outing: Outing {
      outings.has(outing)
        == (outing.series == series and outing.part is :game(earlier) and earlier < position)
    }

    outings.push(Outing { series, side: :blue, part: :game(position) })
    outings.push(Outing { series, side: :red, part: :game(position) })
  }

  if series.is_finished() {
    outings.push(Outing { series, side: :blue, part: :whole })
    outings.push(Outing { series, side: :red, part: :whole })
  }

  outings
}
