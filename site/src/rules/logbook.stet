// Every series that has been logged, in the order that they were played.
import unicode
import ./clashes { Clash, clashes_among, is_by_start, lists_the_clashes }
import ./series { NameKind, Series, Side }

// The series are Frozen so that the many facts which cite one can share it.
pub type Logbook { pub readonly series: List<Frozen<Series>>, pub readonly clashes: List<Clash> }
  claim is_by_start(@series)
  // A team or a player begins one series at a time, apart from the clashes, which the page warns
  // of.
  claim lists_the_clashes(@clashes, @series)
  // A game is known by its series' id, so no two series share one.
  claim @series.all_distinct(one => one.id)

// Results may be logged in any order, as when an old season is filled in.
pub fn Logbook.new(logged: [Series]) -> Logbook {
  proved require logged.all_distinct(one => one.id)
  claim is_permutation(result.series, logged.map(one => Frozen.of(one)))

  var series = logged.map(one => Frozen.of(one))

  // The id settles a tie, so that the order never depends on how the browser stored them.
  series.sort_by(one => (one.start(), one.id[..]))
  Logbook { clashes: clashes_among(series), series }
}

// The key that a series is stored under is its id, whatever the record itself says.
pub fn Logbook.stored(records: Map<Text, Series>) -> Logbook {
  claim result.series.size == records.size
  claim every id, one in records { result.series.has(Frozen.of(Series { ..one, id })) }

  Logbook(records.map((id, one) => Series { ..one, id }))
}

pub fn Logbook.without(self, id: Str) -> Logbook {
  claim result.series == @series.filter(one => one.id != id)

  series = @series.filter(one => one.id != id)
  Logbook { clashes: clashes_among(series), series }
}

pub spec fn Logbook.place_of(self, id: Text) -> Int {
  @series.find_where(one => one.id == id) else -1
}

pub fn Logbook.game_count(self) -> Int { @series.sum(one => one.games.size) }

pub spec fn Logbook.mentions(self, kind: NameKind, name: Text) -> Bool {
  any one in @series { one.mentions(kind, name) }
}

pub fn Logbook.teams(self) -> List<Text> { @names(:team) }

pub fn Logbook.arenas(self) -> List<Text> { @names(:arena) }

pub fn Logbook.players(self) -> List<Text> { @names(:player) }

pub fn Logbook.names(self, kind: NameKind) -> List<Text> {
  claim every name: Text { result.has(name) == @mentions(kind, name) }

  in_order(@all_mentions(kind))
}

// A name once for each time that it's used, oldest first.
pub fn Logbook.all_mentions(self, kind: NameKind) -> List<Text> {
  claim every name: Text { result.has(name) == @mentions(kind, name) }

  @series.flat_map(one => one.names(kind))
}

// How many of a team's latest series are read to tell who plays for it now.
const roster_series = 10

// Those who have played for the team lately, and for no other team since.
pub fn Logbook.roster(self, team: Str) -> List<Text> {
  var roster = List<Text>(), seen = Set<Text>(), series_read = 0
  for one in reverse @series {
    if series_read == roster_series { break }
    if one.has_team(team) { series_read += 1 }
    for side in Side.all {
      for player in one.games.flat_map(game => copy game.players(side)) {
        if seen.add(player) and one.team(side) == team { roster.push(player) }
      }
    }
  }

  in_order(roster)
}

// The names without repeats, in alphabetical order.
fn in_order(names: [Text]) -> List<Text> {
  claim every name: Text { result.has(name) == names.has(name) }

  var unique = List<Text>()
  for name in Set.of(names) { unique.push(name) }
  unique.sorted_by(name => unicode.name_key(name))
}
