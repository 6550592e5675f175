// Runs the fact-checker over the sample league, and over generated ones, in both languages.
import ../rules/fact { Fact }
import ../rules/fixtures { all_series, owls_and_foxes }
import ../rules/logbook { Logbook }
import ../rules/matchup { Entrant, Matchup }
import ../rules/sample_league { sample_league }
import ../rules/search { search }
import ../rules/series { BestOf, Series }
import ../rules/sweep { may_be_under_way }
import ./fact_checker { Cue, check_cues }
import ./interpreter { Cast, interpret }
import ./language { Language }
import ./script { support_lines }

fn cue(fact: Fact, unplayed: Matchup?, language: Language) -> Cue {
  line = language.line(fact, unplayed)
  Cue {
    sentence: line.sentence(),
    follow_up: line.follow_up,
    support: support_lines(fact, language),
  }
}

fn cast_of(league: [Series], matchup: Matchup) -> Cast {
  log = Logbook(league)
  Cast {
    teams: log.teams() + [matchup.blue.team, matchup.red.team],
    players: log.players() + matchup.blue.players + matchup.red.players,
    arenas: log.arenas() + matchup.arenas,
  }
}

fn check_all(league: [Series], matchup: Matchup) -> Int {
  log = Logbook(league)
  facts = search(log, matchup)
  unplayed: Matchup? = if may_be_under_way(matchup, log) { none } else { matchup }
  check_cues(facts.map(fact => cue(fact, unplayed, :english)), league, matchup)
  cast = cast_of(league, matchup)
  check_cues(facts.map(fact => interpret(cue(fact, unplayed, :korean), cast)), league, matchup)
  facts.size
}

test "every line in the sample league's final stands up" {
  set_time_limit(120s)
  league = sample_league()
  log = Logbook(league)
  (first, second) = ("Seoul Magpies", "Incheon Gulls")
  matchup = Matchup {
    blue: Entrant { team: first, players: log.roster(first) },
    red: Entrant { team: second, players: log.roster(second) },
    best_of: :three,
    arenas: log.arenas(),
  }

  expect check_all(league, matchup) > 20
}

// There are few teams, arenas and players, so that conditions often overlap.
type Pairing = owls_foxes | foxes_owls | owls_elk | elk_foxes
data Round { is_upset: Bool, is_on_reef: Bool, has_sub: Bool, has_transfer: Bool }
data Fixture { pairing: Pairing, best_of: BestOf, opener: Round, rest: List<Round> }

fn written(fixture: Fixture) -> Text {
  (teams, blue, red) = match fixture.pairing {
    :owls_foxes => ("Owls Foxes", "Ann", "Bo")
    :foxes_owls => ("Foxes Owls", "Bo", "Ann")
    :owls_elk => ("Owls Elk", "Ann", "Cy")
    :elk_foxes => ("Elk Foxes", "Cy", "Bo")
  }

  var line = "{teams} bo{fixture.best_of.games}", won = 0, lost = 0
  for round in [fixture.opener] + fixture.rest {
    if max(won, lost) == fixture.best_of.wins_needed { break }
    if round.is_upset { lost += 1 } else { won += 1 }
    line.add(if round.is_upset { " L" } else { " W" })
    line.add(if round.is_on_reef { "@Reef" } else { "@Dune" })
    line.add(":{blue}{if round.has_sub { "Sub" } else { "" }}")
    line.add(if round.has_transfer { ",Max/{red}" } else { "/{red},Max" })
  }

  line
}

test "every line stands up in any league" (
  season: List<Fixture>,
  best_of: BestOf,
  ending: Fixture,
) {
  // The ending is repeated so that most leagues have streaks to check.
  lines = (season + List.filled(4, ending)).map(fixture => written(fixture))
  league = all_series(lines.map(line => line[..]))
  _ = check_all(league, Matchup { ..owls_and_foxes(Logbook(league)), best_of })
}

type Length = Int where 8 <= it <= 55

test "every milestone within reach is told, and none beyond it" (
  rest: List<Fixture>,
  first: Fixture,
  length: Length,
  best_of: BestOf,
) {
  // The fixtures come round again until the league is long enough to have milestones.
  season = [first] + rest
  lines = List.filled_by(length, at => written(season[at % season.size]))
  league = all_series(lines.map(line => line[..]))
  _ = check_all(league, Matchup { ..owls_and_foxes(Logbook(league)), best_of })
}

type Repeats = Int where 1 <= it <= 8
type Spells = List<(Fixture, Repeats)> where it.size <= 8

test "every record at stake is told, and is the longest" (spells: Spells, best_of: BestOf) {
  // Each fixture is played several times running, so that runs are about as long as a record.
  lines = spells.flat_map(((fixture, repeats)) => List.filled(repeats, written(fixture)))
  league = all_series(lines.map(line => line[..]))
  _ = check_all(league, Matchup { ..owls_and_foxes(Logbook(league)), best_of })
}

test "every sweep's number comes true, whichever arenas are picked" (
  spells: Spells,
  best_of: BestOf,
  has_reef: Bool,
) {
  // The last series is finished, so the match isn't under way.
  lines = spells.flat_map(((fixture, repeats)) => List.filled(repeats, written(fixture)))
  league = all_series(lines.map(line => line[..]) + ["Owls Elk bo1 W@Reef:Ann/Cy"])
  arenas: List<Text> = if has_reef { ["Dune", "Reef"] } else { ["Dune"] }
  _ = check_all(league, Matchup { ..owls_and_foxes(Logbook(league)), best_of, arenas })
}

test "every first is told in a young league" (season: List<Fixture>, best_of: BestOf) {
  lines = season[..min(season.size, 5)].map(fixture => written(fixture))
  _ = check_all(all_series(lines.map(line => line[..])), Matchup {
    blue: Entrant { team: "Owls", players: ["Ann", "AnnSub", "Max"] },
    red: Entrant { team: "Foxes", players: ["Bo", "BoSub", "Cy"] },
    best_of,
    arenas: ["Dune", "Reef"],
  })
}

test "it makes no difference which team is picked first" (season: List<Fixture>) {
  lines = (season + season).map(fixture => written(fixture))
  log = Logbook(all_series(lines.map(line => line[..])))
  matchup = owls_and_foxes(log)
  swapped = Matchup { ..matchup, blue: matchup.red, red: matchup.blue }
  expect search(log, swapped) == search(log, matchup)
}
