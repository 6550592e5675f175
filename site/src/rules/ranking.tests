import ./fixtures { date, log_of, owls_and_foxes }
import ./milestone { Milestone }
import ./outing { all_outings }
import ./search { search }
import ../wording/english

fn ranked(lines: [Str], airings: [Airing] = []) -> List<Ranked> {
  log = log_of(lines)
  rank(search(log, owls_and_foxes(log)), all_outings(log), airings)
}

fn scores(lines: [Str], airings: [Airing] = []) -> List<Text> {
  ranked(lines, airings)
    .filter(it => it.fact.finding is not :first)
    .map(it => "{it.score} {english.line(it.fact).sentence()}")
}

fn aired(ranked: Ranked) -> Airing {
  at = date("2026-06-01").start_of_day()
  Airing { id: "a", at, sentence: "", story: ranked.story, games: ranked.fact.games() }
}

// Each team has won as many games as it has lost, so a run of n is one in 2 to the n.
const level: List<Str> = [
  "Foxes Elk bo5 W W W",
  "Owls Foxes bo1 L",
  "Owls Elk bo5 L L L",
  "Owls Foxes bo1 W",
  "Owls Elk bo5 W W W",
  "Foxes Elk bo5 L L L",
]

fn owls_streak(lines: [Str]) -> Ranked {
  ranked(lines).first_where(it => it.fact.scope == Scope { subject: :team("Owls"), unit: :games })
    else panic("the Owls have a streak")
}

test "each doubling of the odds is worth ten points" {
  expect scores(level)
    == ["40 Foxes have lost 4 straight games.", "40 Owls have won 4 straight games."]
}

test "a strong team's streak is less unusual than a weak team's" {
  form = Form { played: 96, won: 78 }
  fact = owls_streak(level).fact
  expect reasons(fact, form).map(reason => reason.points()) == [13]
  expect reasons(fact, Form { ..form, won: 18 }).map(reason => reason.points()) == [93]
}

test "a used fact goes below every other" {
  after = ranked(level, [aired(owls_streak(level))])
  expect after.size > 2 and after.find_where(it => it.is_used()) == after.size - 1
  expect english.line(after[after.size - 1].fact).sentence() == "Owls have won 4 straight games."
}

test "a streak that has grown since it was used comes back, with fewer points" {
  grown = level + ["Owls Elk bo1 W"]
  fresh = owls_streak(grown)
  retold = ranked(grown, [aired(owls_streak(level))]).first_where(it => it.story == fresh.story)
  expect retold.map(it => (it.is_used(), it.score)) == (false, fresh.score - 25)
}

test "a new streak owes nothing to one that was used and then ended" {
  again = level + ["Owls Elk bo7 L W W W W"]
  expect scores(again, [aired(owls_streak(level))]) == scores(again)
}

test "a fact stays used when the same games have to be told another way" {
  after = ranked(level + ["Owls Elk bo1 L@Reef"], [aired(owls_streak(level))])
  expect after.filter(it => it.is_used()).map(it => english.line(it.fact).sentence())
    == ["Owls have won 4 straight games on Dune."]
}

test "using one first meeting leaves the others fresh" {
  lines = level + ["Owls Elk bo1 L@Reef"]
  firsts = ranked(lines).filter(it => it.fact.finding is :first)
  expect firsts.size == 3
  expect ranked(lines, [aired(firsts[0])]).count(it => it.is_used()) == 1
}

fn points(fact: Fact, scope: Scope) -> List<Int> {
  reasons(Fact { ..fact, scope }, Form { played: 60, won: 30 }).map(reason => reason.points())
}

test "conditions cost points, and so does being one of many players" {
  fact = owls_streak(level).fact
  scope = Scope {
    subject: :player("Ann"),
    unit: :games,
    conditions: [:against("Foxes"), :in_opener],
  }

  expect points(fact, scope) == [40, -5, -20, -15]
}

test "winning after a lost opener is rarer than winning after a won one" {
  fact = owls_streak(level).fact
  expect points(fact, Scope { ..fact.scope, conditions: [:after_losing_opener] }) == [80, -20]
  expect points(fact, Scope { ..fact.scope, conditions: [:after_winning_opener] }) == [17, -20]
}

test "milestones and first meetings are scored by how long they took to come" {
  milestone = Fact {
    ..owls_streak(level).fact,
    finding: :milestone(Milestone { tally: :wins, target: 100, outings: [] }),
  }

  expect points(milestone, milestone.scope) == [66]
  meeting = Scope { ..milestone.scope, conditions: [:against("Foxes")] }
  expect points(Fact { ..milestone, finding: :first }, meeting) == [59, 40, -5]
}
