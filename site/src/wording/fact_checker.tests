// A fact-checker, who is given only the sentences and the raw results. It shares no code with the
// search, so it finds a sentence that says more or less than was counted, and a streak, a
// record, a milestone or a first that was missed.
import time
import ../rules/matchup { Entrant, Matchup }
import ../rules/series { BestOf, Game, Series, Side }
import ./english { date }

// All that a commentator is given about one fact.
pub data Cue { sentence: Text, follow_up: Text, support: List<Text> }

// One result, with every word that a sentence could truthfully use of it.
data Row {
  day: time.Date,
  position: Int,
  words: List<Text>,
  is_won: Bool,
  games: List<Text>,
  citation: Text,
}

fn rows(league: [Series]) -> List<Row> {
  league.flat_map(
    series => (rows_for(series, :blue) + rows_for(series, :red)).sorted_by(row => row.position)
  )
}

fn rows_for(series: Series, side: Side) -> List<Row> {
  (us, them) = if side == :blue { (series.blue, series.red) } else { (series.red, series.blue) }
  needed = series.best_of.games / 2 + 1
  var found = List<Row>(), won = 0, lost = 0
  for at, game in series.games {
    var words: List<Text> = ["games", copy us, "against {them}", "on {game.arena}"]
    words.push("in best-of-{series.best_of.name}s")
    if at == 0 { words.push("opening") }
    if at > 0 and won == needed - 1 and lost == needed - 1 { words.push("deciding") }
    for player in game.players(side) { words.append([player, "alongside {player}"]) }
    for player in game.players(side.other()) { words.push("facing {player}") }
    found.push(Row {
      day: series.day,
      position: at,
      words,
      is_won: game.winner == side,
      games: ["{series.id}.{at}"],
      citation: citation(series.day, game.winner == side, "game {at + 1} vs {them} · {game.arena}"),
    })

    if game.winner == side { won += 1 } else { lost += 1 }
  }

  if max(won, lost) < needed { return found }
  var words: List<Text> = ["series", us, "against {them}", "best-of-{series.best_of.name}"]
  if found.size > 1 {
    words.push(if found[0].is_won { "after winning game 1" } else { "after losing game 1" })
  }

  arenas = series.games.map(game => game.arena).join(", ")
  found + [
    Row {
      day: series.day,
      position: found.size,
      words,
      is_won: won > lost,
      games: found.flat_map(row => row.games),
      citation: citation(series.day, won > lost, "{won}–{lost} vs {them} · {arenas}"),
    },
  ]
}

fn citation(day: time.Date, is_won: Bool, rest: Str) -> Text {
  "{date(day)} · {if is_won { "Won" } else { "Lost" }} {rest}"
}

fn rows_with(words: [Text], all: [Row]) -> List<Row> {
  all.filter(row => words.all(word => row.words.has(word)))
}

// The rows in runs of one result, oldest first.
fn runs(about: [Row]) -> List<List<Row>> {
  var found = List<List<Row>>()
  for at, row in about {
    if at == 0 or about[at - 1].is_won != row.is_won { found.push([]) }
    found[found.size - 1].push(row)
  }

  found
}

fn games_in(counted: [Row]) -> List<Text> { counted.flat_map(row => row.games).sorted() }

// Each question that the match raises is a subject, a unit and up to two conditions.
fn questions(us: Entrant, them: Entrant, matchup: Matchup) -> List<List<Text>> {
  is_long = matchup.best_of != :one
  var for_games: List<Text> = ["against {them.team}"], for_series = copy for_games
  for_games.append(matchup.arenas.map(arena => "on {arena}"))
  for_games.append(them.players.map(player => "facing {player}"))
  for_series.push("best-of-{matchup.best_of.name}")
  if is_long { for_games.append(["opening", "deciding"]) }
  if is_long {
    for_series.append(["after winning game 1", "after losing game 1"])
  }

  var all = combinations(us.team, "games", for_games) + combinations(us.team, "series", for_series)
  for player in us.players {
    partners = us.players.filter(other => other != player).map(other => "alongside {other}")
    all.append(combinations(player, "games", partners + copy for_games))
  }

  all
}

fn combinations(subject: Str, unit: Str, conditions: [Text]) -> List<List<Text>> {
  var all: List<List<Text>> = [[subject, unit]]
  for at, first in conditions {
    all.push([subject, unit, first])
    for second in conditions[..at] {
      if topic(first) != topic(second) { all.push([subject, unit, first, second]) }
    }
  }

  all
}

fn topic(condition: Str) -> Str {
  if condition == "deciding" { "opening" } else { condition.cut(' ').0 }
}

const filler: List<Str> = [
  "have", "has", "won", "lost", "straight", "are", "is", "away", "from", "wins", "played", "never",
  "a",
]

// What a sentence is about, with its subject first. Nothing but its count may be left over.
fn words_in(sentence: Str, vocabulary: Set<Text>) -> List<Text> {
  tokens = sentence.replace(".", "").words().list()
  var named = List<Text>(), at = 0
  while at < tokens.size {
    lengths = [4, 3, 2, 1].filter(it => at + it <= tokens.size)
    length = lengths.first_where(it => vocabulary.has(tokens[at..at + it].join(" "))) else 1
    word = if tokens[at] == "game" { "games" } else { tokens[at..at + length].join(" ") }
    expect vocabulary.has(word) or filler.has(word) or word.to_int() is not none
    if vocabulary.has(word) { named.push(word) }
    at += length
  }

  named
}

fn numbers_in(text: Str) -> List<Int> {
  text.replace(".", "").replace(",", "").words().list().filter_map(word => word.to_int())
}

// How far off a milestone may be. Only totals, overall, against a team or on an arena, have any.
fn reach(words: [Text], is_wins: Bool, best_of: BestOf) -> Int {
  if words.size > 3 { return 0 }
  if words.size == 3 and topic(words[2]) != "against" { return Int(topic(words[2]) == "on") }
  if words[1] == "series" { 1 } else if is_wins { best_of.games / 2 + 1 } else { best_of.games }
}

fn newest_first(counted: [Row]) -> List<Text> { counted.map(row => row.citation).reversed() }

// Returns the games that the cue rests on.
fn check_cue(
  cue: Cue,
  words: [Text],
  all: [Row],
  teams: [Text],
  best_of: BestOf,
  sweeps: [List<Row>],
) -> List<Text> {
  about = rows_with(words, all)
  if cue.sentence.contains(" never ") {
    expect about.is_empty() and cue.support.is_empty()
    expect cue.follow_up == "It would be the first on record."
    return []
  }

  numbers = numbers_in(cue.sentence)
  if cue.sentence.contains(" away from ") {
    is_wins = cue.sentence.contains(" wins")
    counted = about.filter(row => row.is_won or not is_wins)
    expect counted.size + numbers[0] == numbers[1] and numbers[0] <= reach(words, is_wins, best_of)
    expect cue.follow_up == "The count stands at {counted.size}."
    expect cue.support
      == newest_first(counted[counted.size - 5..]) + ["and {counted.size - 5} earlier"]
    return games_in(counted)
  }

  run = runs(about).last() else panic("a streak was stated about nothing")
  expect run.size == numbers[0] and run[0].is_won == cue.sentence.contains(" won ")
  expect cue.support == newest_first(run)
  check_record_talk(cue.follow_up, run, words, all, teams)
  stakes = at_stake(run, words, sweeps, best_of)
  expect follow_ups(run, about[..about.size - run.size], words, all, teams)
    .map(it => "{it}{stakes}")
    .has(cue.follow_up)
  games_in(run)
}

// Takes what's said of a record as a viewer would, whichever sentence was due. A previous record
// was the longest until this streak passed it, and no run is as long as the league's longest.
fn check_record_talk(follow_up: Str, run: [Row], words: [Text], all: [Row], teams: [Text]) {
  holders: List<Text> = if follow_up.contains("the league's") { teams } else { [words[0]] }
  if follow_up.contains(" previous ") {
    quoted = numbers_in(follow_up)[0]
    expect quoted < run.size
    until_passed = all[..all.find(run[quoted]) else panic("a run is made of results")]
    expect other_runs(run, holders, words, until_passed).max() == quoted
  }

  if follow_up.starts_with("That's the league's longest") {
    expect other_runs(run, holders, words, all).all(length => length < run.size)
  }
}

// How long the holders' other runs were, that went the same way under the same conditions.
fn other_runs(run: [Row], holders: [Text], words: [Text], all: [Row]) -> List<Int> {
  holders
    .flat_map(holder => runs(rows_with([holder] + words[1..], all)))
    .filter(other => other[0].is_won == run[0].is_won and other[0] != run[0])
    .map(other => Int(other.size))
}

// The results of some ways for either team to sweep the match, or none if it may be under way. A
// longer match may also go to an arena that wasn't picked.
fn play_sweeps(league: [Series], matchup: Matchup) -> List<List<Row>> {
  (blue, red) = (matchup.blue, matchup.red)
  latest = league.last() else return []
  if league.last_where(it => it.has_team(blue.team)) is some(last)
      and league.last_where(it => it.has_team(red.team)) == last
      and not rows([last]).any(row => row.words.has("series")) {
    return []
  }

  var arenas = copy matchup.arenas, played = List<List<Row>>()
  if matchup.best_of != :one or arenas.is_empty() { arenas.push("Elsewhere") }
  for arena in arenas {
    for winner in Side.all {
      game = Game { arena, winner, blue_players: blue.players, red_players: red.players }
      games = List.filled(matchup.best_of.games / 2 + 1, game)
      played.push(rows([
        Series { ..latest, blue: blue.team, red: red.team, best_of: matchup.best_of, games },
      ]))
    }
  }

  played
}

// A run has a number if every sweep that goes its way adds to it, and they all add the same.
fn at_stake(run: [Row], words: [Text], sweeps: [List<Row>], best_of: BestOf) -> Text {
  is_won = run[0].is_won
  added = sweeps
    .filter(sweep => rows_with(words[..2], sweep).all(row => row.is_won == is_won))
    .map(sweep => rows_with(words, sweep).size)
  if added.is_empty() or added.has(0) or added.min() != added.max() { return "" }
  outcome = match (best_of, is_won) {
    (:one, true) => "A win"
    (:one, false) => "A loss"
    (_, true) => "A sweep"
    (_, false) => "Being swept"
  }

  " {outcome} would make it {run.size + added[0]}."
}

// What has to follow a streak: the league's record if that's at stake, or else their own, or else
// how it began. There's a choice only if several teams share the league's record.
fn follow_ups(run: [Row], earlier: [Row], words: [Text], all: [Row], teams: [Text]) -> List<Text> {
  is_won = run[0].is_won
  (noun, other_result) = if is_won { ("streak", "loss") } else { ("drought", "win") }
  own = longest(earlier, is_won)
  if words.size == 2 and teams.has(words[0]) {
    bests = teams.map(
      team => (
        team,
        if team == words[0] { own } else { longest(rows_with([team, words[1]], all), is_won) },
      )
    )
    best = bests.map(it => it.1).max() else 0
    if chase(run.size, best, "the league's") is some(lead) {
      said = if run.size > best {
        "That's the league's longest {noun}. The next longest is"
      } else {
        "{lead} {noun}:"
      }

      return bests.filter(it => it.1 == best).map(it => "{said} {best}, by {it.0}.")
    }
  }

  if chase(run.size, own, "their") is some(lead) { return ["{lead} such {noun}: {own}."] }
  last = earlier.last() else return ["There's no such {other_result} on record."]
  ["The last such {other_result} was on {date(last.day)}."]
}

fn longest(about: [Row], is_won: Bool) -> Int {
  runs(about).filter(run => run[0].is_won == is_won).map(run => Int(run.size)).max() else 0
}

fn chase(length: Int, record: Int, whose: Str) -> Text? {
  if record < 5 or length < record - 1 { return none }
  if length > record { return "That has passed {whose} previous longest" }
  "One more would {if length == record { "pass" } else { "equal" }} {whose} longest"
}

// Each first that's due, as words in alphabetical order. Either side of a meeting may come first in
// its sentence, so a meeting names both alike.
fn firsts_due(matchup: Matchup, all: [Row]) -> List<List<Text>> {
  (blue, red) = (matchup.blue, matchup.red)
  meeting: List<Text> = [blue.team, "games", "against {red.team}"]
  var due = List<List<Text>>(), extras: List<Text> = ["in best-of-{matchup.best_of.name}s"]
  if matchup.best_of != :one { extras.push("deciding") }
  for arena in matchup.arenas {
    before = due.size
    for team in [blue.team, red.team] {
      _ = add_if_new([team, "games", "on {arena}"], all, edit due)
    }

    if due.size == before { extras.push("on {arena}") }
  }

  if add_if_new(meeting, all, edit due) { return due }
  for extra in extras { _ = add_if_new(meeting + [extra], all, edit due) }
  ours = blue.players.filter(
    name => not add_if_new([name, "games", "against {red.team}"], all, edit due)
  )
  theirs = red.players.filter(
    name => not add_if_new([name, "games", "against {blue.team}"], all, edit due)
  )
  for player in ours {
    for rival in theirs {
      _ = add_if_new([player, "games", "facing {rival}"], all, edit due)
    }
  }

  due
}

fn add_if_new(words: [Text], all: [Row], edit due: List<List<Text>>) -> Bool {
  is_new = rows_with(words, all).is_empty()
  if is_new { due.push(from_either_side(words)) }
  is_new
}

fn from_either_side(words: [Text]) -> List<Text> {
  words
    .map(word => "{word.strip_prefix("against ") else word.strip_prefix("facing ") else word}")
    .sorted()
}

pub fn check_cues(cues: [Cue], league: [Series], matchup: Matchup) {
  (all, sweeps) = (rows(league), play_sweeps(league, matchup))
  teams = Set.of(league.flat_map(series => [series.blue, series.red])).into_list()
  asked =
    questions(matchup.blue, matchup.red, matchup) + questions(matchup.red, matchup.blue, matchup)
  var vocabulary = Set.of(asked.flat_map(words => words))
  vocabulary.add("in best-of-{matchup.best_of.name}s")

  // How many words it took to name each set of games. No set may be told twice.
  var told = Map<List<Text>, Int>(), firsts = List<List<Text>>()
  for cue in cues {
    words = words_in(cue.sentence, vocabulary)
    games = check_cue(cue, words, all, teams, matchup.best_of, sweeps)
    expect not told.has(games)
    if games.is_empty() { firsts.push(from_either_side(words)) } else { told[games] = words.size }
  }

  // Every first was told once, unless a simpler one covers it, and no other was.
  expect firsts.sorted() == firsts_due(matchup, all).sorted()

  // Every streak that's long enough was told, and with no more conditions than it needs.
  for words in asked {
    run = copy (runs(rows_with(words, all)).last() else continue)
    if run.size >= if words[1] == "series" { 3 } else { words.size + 1 } {
      expect told.get(games_in(run)) is some(size) and size <= words.size
    }
  }

  // So was every milestone within reach.
  for words in asked {
    for is_wins in [false, true] {
      counted = rows_with(words, all).filter(row => row.is_won or not is_wins)
      for count in counted.size + 1..=counted.size + reach(words, is_wins, matchup.best_of) {
        if count == 25 or count % 50 == 0 {
          expect told.get(games_in(counted)) is some(size) and size <= words.size
        }
      }
    }
  }
}
