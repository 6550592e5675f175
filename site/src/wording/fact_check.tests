// A fact-checker, who is given only the sentences and the raw results. It shares no code with the
// search, so it finds a sentence that says more or less than was counted.
import ../rules/fixtures { all_series, owls_and_foxes }
import ../rules/logbook { Logbook }
import ../rules/matchup { Entrant, Matchup }
import ../rules/sample { sample_league }
import ../rules/search { search }
import ../rules/series { BestOf, Series, Side }
import ./english

// One result, with every word that a sentence could truthfully use of it.
data Row { position: Int, words: List<Text>, is_won: Bool, games: List<Text> }

fn rows(league: [Series]) -> List<Row> {
  league.flat_map(
    series => (rows_for(series, :blue) + rows_for(series, :red)).sorted_by(row => row.position)
  )
}

fn rows_for(series: Series, side: Side) -> List<Row> {
  (us, them) = if side == :blue { (series.blue, series.red) } else { (series.red, series.blue) }
  needed = series.best_of.games / 2 + 1
  var found = List<Row>(), won = 0, lost = 0
  for at, game in series.games {
    var words: List<Text> = ["games", copy us, "against {them}", "on {game.arena}"]
    words.push("in best-of-{series.best_of.name}s")
    if at == 0 { words.push("opening") }
    if won == needed - 1 and lost == needed - 1 { words.push("deciding") }
    for player in game.players(side) { words.append([player, "alongside {player}"]) }
    for player in game.players(side.other()) { words.push("facing {player}") }
    found.push(Row {
      position: at,
      words,
      is_won: game.winner == side,
      games: ["{series.id}.{at}"],
    })

    if game.winner == side { won += 1 } else { lost += 1 }
  }

  if max(won, lost) < needed { return found }
  start = if found[0].is_won { "after winning game 1" } else { "after losing game 1" }
  words: List<Text> = ["series", us, "against {them}", "best-of-{series.best_of.name}", start]
  found + [
    Row {
      position: found.size,
      words,
      is_won: won > lost,
      games: found.flat_map(row => row.games),
    },
  ]
}

// The rows that a sentence is about. Nothing but the wording of its count may be left over.
fn rows_named(sentence: Str, all: [Row]) -> List<Row> {
  vocabulary = Set.of(all.flat_map(row => row.words))
  text = sentence.replace(".", "").replace(" game wins", " games").replace(" a game", " a games")
  tokens = text.replace("deciding game ", "deciding games ").words().list()
  var named = List<Text>(), at = 0
  while at < tokens.size {
    lengths = [4, 3, 2, 1].filter(it => at + it <= tokens.size)
    if lengths.first_where(it => vocabulary.has(tokens[at..at + it].join(" "))) is some(length) {
      named.push(tokens[at..at + length].join(" "))
      at += length
    } else {
      expect filler.has(tokens[at]) or tokens[at].to_int() is not none
      at += 1
    }
  }

  all.filter(row => named.all(word => row.words.has(word)))
}

const filler: List<Str> = [
  "have", "has", "won", "lost", "straight", "are", "is", "away", "from", "wins", "played",
]

// Returns the games that the sentence rests on.
fn check(sentence: Str, all: [Row]) -> List<Text> {
  numbers = sentence.words().list().filter_map(word => word.to_int())
  about = rows_named(sentence, all)
  if sentence.contains(" away from ") {
    counted = about.filter(row => row.is_won or not sentence.contains(" wins"))
    expect counted.size + numbers[0] == numbers[1]
    return counted.flat_map(row => row.games)
  }

  var run = List<Row>()
  for row in reverse about {
    if row.is_won != sentence.contains(" won ") { break }
    run.push(row)
  }

  expect run.size == numbers[0]
  run.flat_map(row => row.games)
}

fn check_all(league: [Series], matchup: Matchup) -> Int {
  all = rows(league)
  var bases = Set<List<Text>>()
  for fact in search(Logbook(league), matchup) {
    if fact.finding is :first { continue }
    expect bases.add(check(english.line(fact).sentence(), all).sorted())
  }

  bases.size
}

test "every count in the sample league's final stands up" {
  set_time_limit(120s)
  league = sample_league()
  log = Logbook(league)
  (first, second) = ("Seoul Magpies", "Busan Breakers")
  matchup = Matchup {
    blue: Entrant { team: first, players: log.roster(first) },
    red: Entrant { team: second, players: log.roster(second) },
    best_of: :three,
    arenas: log.arenas(),
  }

  expect check_all(league, matchup) > 20
}

// There are few teams, arenas and players, so that conditions often overlap.
type Pairing = owls_foxes | foxes_owls | owls_elk | elk_foxes
data Round { is_upset: Bool, is_on_reef: Bool, has_sub: Bool, has_transfer: Bool }
data Fixture { pairing: Pairing, best_of: BestOf, opener: Round, rest: List<Round> }

fn written(fixture: Fixture) -> Text {
  (teams, blue, red) = match fixture.pairing {
    :owls_foxes => ("Owls Foxes", "Ann", "Bo")
    :foxes_owls => ("Foxes Owls", "Bo", "Ann")
    :owls_elk => ("Owls Elk", "Ann", "Cy")
    :elk_foxes => ("Elk Foxes", "Cy", "Bo")
  }

  var line = "{teams} bo{fixture.best_of.games}", won = 0, lost = 0
  for round in [fixture.opener] + fixture.rest {
    if max(won, lost) == fixture.best_of.wins_needed { break }
    if round.is_upset { lost += 1 } else { won += 1 }
    line.add(if round.is_upset { " L" } else { " W" })
    line.add(if round.is_on_reef { "@Reef" } else { "@Dune" })
    line.add(":{blue}{if round.has_sub { "Sub" } else { "" }}")
    line.add(if round.has_transfer { ",Max/{red}" } else { "/{red},Max" })
  }

  line
}

test "every count stands up in any league" (
  season: List<Fixture>,
  best_of: BestOf,
  ending: Fixture,
) {
  // The ending is repeated so that most leagues have streaks to check.
  lines = (season + List.filled(4, ending)).map(fixture => written(fixture))
  league = all_series(lines.map(line => line[..]))
  _ = check_all(league, Matchup { ..owls_and_foxes(Logbook(league)), best_of })
}

test "it makes no difference which team is picked first" (season: List<Fixture>) {
  lines = (season + season).map(fixture => written(fixture))
  log = Logbook(all_series(lines.map(line => line[..])))
  matchup = owls_and_foxes(log)
  swapped = Matchup { ..matchup, blue: matchup.red, red: matchup.blue }
  expect search(log, swapped) == search(log, matchup)
}
