// A fact-checker, who is given only the sentences and the raw results. It shares no code with the
// search, so it finds a sentence that says more or less than was counted, and a streak or a
// milestone that was missed.
import time
import ../rules/matchup { Entrant, Matchup }
import ../rules/series { BestOf, Series, Side }
import ./english { date }
import ./sentence { Line }

// One result, with every word that a sentence could truthfully use of it.
data Row { day: time.Date, position: Int, words: List<Text>, is_won: Bool, games: List<Text> }

fn rows(league: [Series]) -> List<Row> {
  league.flat_map(
    series => (rows_for(series, :blue) + rows_for(series, :red)).sorted_by(row => row.position)
  )
}

fn rows_for(series: Series, side: Side) -> List<Row> {
  (us, them) = if side == :blue { (series.blue, series.red) } else { (series.red, series.blue) }
  needed = series.best_of.games / 2 + 1
  var found = List<Row>(), won = 0, lost = 0
  for at, game in series.games {
    var words: List<Text> = ["games", copy us, "against {them}", "on {game.arena}"]
    words.push("in best-of-{series.best_of.name}s")
    if at == 0 { words.push("opening") }
    if at > 0 and won == needed - 1 and lost == needed - 1 { words.push("deciding") }
    for player in game.players(side) { words.append([player, "alongside {player}"]) }
    for player in game.players(side.other()) { words.push("facing {player}") }
    found.push(Row {
      day: series.day,
      position: at,
      words,
      is_won: game.winner == side,
      games: ["{series.id}.{at}"],
    })

    if game.winner == side { won += 1 } else { lost += 1 }
  }

  if max(won, lost) < needed { return found }
  var words: List<Text> = ["series", us, "against {them}", "best-of-{series.best_of.name}"]
  if found.size > 1 {
    words.push(if found[0].is_won { "after winning game 1" } else { "after losing game 1" })
  }

  found + [
    Row {
      day: series.day,
      position: found.size,
      words,
      is_won: won > lost,
      games: found.flat_map(row => row.games),
    },
  ]
}

fn rows_with(words: [Text], all: [Row]) -> List<Row> {
  all.filter(row => words.all(word => row.words.has(word)))
}

// The rows in runs of one result, oldest first.
fn runs(about: [Row]) -> List<List<Row>> {
  var found = List<List<Row>>()
  for at, row in about {
    if at == 0 or about[at - 1].is_won != row.is_won { found.push([]) }
    found[found.size - 1].push(row)
  }

  found
}

fn games_in(counted: [Row]) -> List<Text> { counted.flat_map(row => row.games).sorted() }

// Each question that the match raises is a subject, a unit and up to two conditions.
fn questions(us: Entrant, them: Entrant, matchup: Matchup) -> List<List<Text>> {
  is_long = matchup.best_of != :one
  var for_games: List<Text> = ["against {them.team}"], for_series = copy for_games
  for_games.append(matchup.arenas.map(arena => "on {arena}"))
  for_games.append(them.players.map(player => "facing {player}"))
  for_series.push("best-of-{matchup.best_of.name}")
  if is_long { for_games.append(["opening", "deciding"]) }
  if is_long {
    for_series.append(["after winning game 1", "after losing game 1"])
  }

  var all = combinations(us.team, "games", for_games) + combinations(us.team, "series", for_series)
  for player in us.players {
    partners = us.players.filter(other => other != player).map(other => "alongside {other}")
    all.append(combinations(player, "games", partners + copy for_games))
  }

  all
}

fn combinations(subject: Str, unit: Str, conditions: [Text]) -> List<List<Text>> {
  var all: List<List<Text>> = [[subject, unit]]
  for at, first in conditions {
    all.push([subject, unit, first])
    for second in conditions[..at] {
      if topic(first) != topic(second) { all.push([subject, unit, first, second]) }
    }
  }

  all
}

fn topic(condition: Str) -> Str {
  if condition == "deciding" { "opening" } else { condition.cut(' ').0 }
}

const filler: List<Str> = [
  "have", "has", "won", "lost", "straight", "are", "is", "away", "from", "wins", "played", "never",
  "a",
]

// What a sentence is about, with its subject first. Nothing but its count may be left over.
fn words_in(sentence: Str, vocabulary: Set<Text>) -> List<Text> {
  tokens = sentence.replace(".", "").words().list()
  var named = List<Text>(), at = 0
  while at < tokens.size {
    lengths = [4, 3, 2, 1].filter(it => at + it <= tokens.size)
    length = lengths.first_where(it => vocabulary.has(tokens[at..at + it].join(" "))) else 1
    word = if tokens[at] == "game" { "games" } else { tokens[at..at + length].join(" ") }
    expect vocabulary.has(word) or filler.has(word) or word.to_int() is not none
    if vocabulary.has(word) { named.push(word) }
    at += length
  }

  named
}

fn numbers_in(text: Str) -> List<Int> {
  text.replace(".", "").replace(",", "").words().list().filter_map(word => word.to_int())
}

// How far off a milestone may be. Only totals, overall, against a team or on an arena, have any.
fn reach(words: [Text], is_wins: Bool, best_of: BestOf) -> Int {
  if words.size > 3 { return 0 }
  if words.size == 3 and topic(words[2]) != "against" { return Int(topic(words[2]) == "on") }
  if words[1] == "series" { 1 } else if is_wins { best_of.games / 2 + 1 } else { best_of.games }
}

// Returns the games that the line rests on.
fn check_line(line: Line, words: [Text], all: [Row], teams: [Text], best_of: BestOf) -> List<Text> {
  sentence = line.sentence()
  about = rows_with(words, all)
  if sentence.contains(" never ") {
    expect about.is_empty()
    return []
  }

  numbers = numbers_in(sentence)
  if sentence.contains(" away from ") {
    is_wins = sentence.contains(" wins")
    counted = about.filter(row => row.is_won or not is_wins)
    expect counted.size + numbers[0] == numbers[1] and numbers[0] <= reach(words, is_wins, best_of)
    return games_in(counted)
  }

  var others = runs(about)
  run = others.pop() else panic("a streak was stated about nothing")
  expect run.size == numbers[0] and run[0].is_won == sentence.contains(" won ")
  expect line.follow_up.contains("no such") == others.is_empty()
    or line.follow_up.contains("longest")
  if line.follow_up.contains("last such") {
    expect line.follow_up.ends_with(" on {date(about[about.size - run.size - 1].day)}.")
  }

  if line.follow_up.contains("league's") {
    for team in teams.filter(it => it != words[0]) {
      others.append(runs(rows_with([team] + words[1..], all)))
    }
  }

  if line.follow_up.contains("longest") {
    longest =
      others.filter(other => other[0].is_won == run[0].is_won).map(other => other.size).max()
    expect longest == numbers_in(line.follow_up)[0]
  }

  games_in(run)
}

pub fn check_lines(lines: [Line], league: [Series], matchup: Matchup) {
  all = rows(league)
  teams = league.flat_map(series => [series.blue, series.red])
  asked =
    questions(matchup.blue, matchup.red, matchup) + questions(matchup.red, matchup.blue, matchup)
  var vocabulary = Set.of(asked.flat_map(words => words))
  vocabulary.add("in best-of-{matchup.best_of.name}s")

  // How many words it took to name each set of games. No set may be told twice.
  var told = Map<List<Text>, Int>()
  for line in lines {
    words = words_in(line.sentence(), vocabulary)
    games = check_line(line, words, all, teams, matchup.best_of)
    expect not told.has(games)
    if not games.is_empty() { told[games] = words.size }
  }

  // Teams that have met, but never in a deciding game, are told so before a match that has one.
  meetings = rows_with(["games", matchup.blue.team, "against {matchup.red.team}"], all)
  is_decider_new = not meetings.is_empty() and rows_with(["deciding"], meetings).is_empty()
  expect lines.any(line => line.sentence().contains("never played a deciding game"))
    == (is_decider_new and matchup.best_of != :one)

  // Every streak that's long enough was told, and with no more conditions than it needs.
  for words in asked {
    run = copy (runs(rows_with(words, all)).last() else continue)
    if run.size >= if words[1] == "series" { 3 } else { words.size + 1 } {
      expect told.get(games_in(run)) is some(size) and size <= words.size
    }
  }

  // So was every milestone within reach.
  for words in asked {
    for is_wins in [false, true] {
      counted = rows_with(words, all).filter(row => row.is_won or not is_wins)
      for count in counted.size + 1..=counted.size + reach(words, is_wins, matchup.best_of) {
        if count == 25 or count % 50 == 0 {
          expect told.get(games_in(counted)) is some(size) and size <= words.size
        }
      }
    }
  }
}
