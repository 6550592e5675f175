import time
import ./fixtures { all_series, date, log_of, owls_and_foxes }
import ./logbook { Logbook }
import ./milestone { Milestone }
import ./outing { all_outings }
import ./search { search }
import ./series { Series }
import ../wording/english

fn ranked(lines: [Str], airings: [Airing] = []) -> List<Ranked> {
  log = log_of(lines)
  rank(search(log, owls_and_foxes(log)), all_outings(log), airings)
}

fn scores(lines: [Str], airings: [Airing] = []) -> List<Text> {
  ranked(lines, airings)
    .filter(it => it.fact.finding is not :first)
    .map(it => "{it.score} {english.line(it.fact).sentence()}")
}

fn aired(ranked: Ranked) -> Airing {
  Airing("a", date("2026-06-01").start_of_day(), "", ranked.fact)
}

// Each team has won as many games as it has lost, so a run of n is one in 2 to the n.
const level: List<Str> = [
  "Foxes Elk bo5 W W W",
  "Owls Foxes bo1 L",
  "Owls Elk bo5 L L L",
  "Owls Foxes bo1 W",
  "Owls Elk bo5 W W W",
  "Foxes Elk bo5 L L L",
]

fn owls_streak(lines: [Str]) -> Ranked {
  ranked(lines).first_where(it => it.fact.scope == Scope { subject: :team("Owls"), unit: :games })
    else panic("the Owls have a streak")
}

test "each doubling of the odds is worth ten points" {
  expect scores(level)
    == ["40 Foxes have lost 4 straight games.", "40 Owls have won 4 straight games."]
}

test "a strong team's streak is less unusual than a weak team's" {
  form = Form { played: 96, won: 78 }
  fact = owls_streak(level).fact
  expect reasons(fact, form).map(reason => reason.points()) == [13]
  expect reasons(fact, Form { ..form, won: 18 }).map(reason => reason.points()) == [93]
}

test "a used fact goes below every other" {
  after = ranked(level, [aired(owls_streak(level))])
  expect after.size > 2 and after.find_where(it => it.is_used()) == after.size - 1
  expect english.line(after[after.size - 1].fact).sentence() == "Owls have won 4 straight games."
}

test "a streak that has grown since it was used comes back, with fewer points" {
  grown = level + ["Owls Elk bo1 W"]
  fresh = owls_streak(grown)
  retold = ranked(grown, [aired(owls_streak(level))]).first_where(it => it.story == fresh.story)
  expect retold.map(it => (it.is_used(), it.score)) == (false, fresh.score - 25)
}

test "a new streak owes nothing to one that was used and then ended" {
  again = level + ["Owls Elk bo7 L W W W W"]
  expect scores(again, [aired(owls_streak(level))]) == scores(again)
}

test "a fact stays used when the same games have to be told another way" {
  after = ranked(level + ["Owls Elk bo1 L@Reef"], [aired(owls_streak(level))])
  expect after.filter(it => it.is_used()).map(it => english.line(it.fact).sentence())
    == ["Owls have won 4 straight games on Dune."]
}

test "using one first meeting leaves the others fresh" {
  lines = level + ["Owls Elk bo1 L@Reef"]
  firsts = ranked(lines).filter(it => it.fact.finding is :first)
  expect firsts.size == 3
  expect ranked(lines, [aired(firsts[0])]).count(it => it.is_used()) == 1
}

fn points(fact: Fact, scope: Scope) -> List<Int> {
  reasons(Fact { ..fact, scope }, Form { played: 60, won: 30 }).map(reason => reason.points())
}

test "conditions cost points, and so does being one of many players" {
  fact = owls_streak(level).fact
  scope = Scope {
    subject: :player("Ann"),
    unit: :games,
    conditions: [:against("Foxes"), :in_opener],
  }

  expect points(fact, scope) == [40, -5, -20, -15]
}

test "winning after a lost opener is rarer than winning after a won one" {
  fact = owls_streak(level).fact
  expect points(fact, Scope { ..fact.scope, conditions: [:after_losing_opener] }) == [80, -20]
  expect points(fact, Scope { ..fact.scope, conditions: [:after_winning_opener] }) == [17, -20]
}

test "milestones and first meetings are scored by how long they took to come" {
  milestone = Fact {
    ..owls_streak(level).fact,
    finding: :milestone(Milestone { tally: :wins, target: 100, outings: [] }),
  }

  expect points(milestone, milestone.scope) == [66]
  meeting = Scope { ..milestone.scope, conditions: [:against("Foxes")] }
  expect points(Fact { ..milestone, finding: :first }, meeting) == [59, 40, -5]
}

test "a fact stays used when a corrected date reorders its games" {
  lines = ["Owls Elk bo1 L"] + List.filled(3, "Owls Elk bo1 W")
  league = all_series(lines)
  log = Logbook(league[..3] + [Series { ..league[3], day: date("2026-01-02"), starts_at: noon() }])
  after = rank(search(log, owls_and_foxes(log)), all_outings(log), [aired(owls_streak(lines))])
  expect after.filter(it => it.is_used()).map(it => english.line(it.fact).sentence())
    == ["Owls have won 3 straight games."]
}

fn noon() -> time.TimeOfDay { time.TimeOfDay.of(12, 0, 0) else panic("that's a time") }

test "two players' first meeting stays used when a transfer turns it round" {
  lines: List<Str> = ["Owls Foxes bo3 W:Ann/Bea L:Al/Bo W:Al/Bea"]
  said = ranked(lines).filter(it => english.line(it.fact).sentence().ends_with("facing Ann."))
  expect said.map(it => it.fact.scope.subject) == [:player("Bo")]
  after = ranked(lines + ["Owls Foxes bo3 W:Bo/Bea L:Al/Ann"], [aired(said[0])])
  expect after.filter(it => it.is_used()).map(it => english.line(it.fact).sentence())
    == ["Ann has never played a game facing Bo."]
}
