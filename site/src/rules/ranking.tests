import ./fixtures { date, log_of, owls_and_foxes }
import ./outing { all_outings }
import ./search { search }
import ../wording/english

fn ranked(lines: [Str], airings: [Airing] = []) -> List<Ranked> {
  log = log_of(lines)
  rank(search(log, owls_and_foxes(log)), all_outings(log), airings)
}

fn scores(lines: [Str], airings: [Airing] = []) -> List<Text> {
  ranked(lines, airings)
    .filter(it => it.fact.finding is not :first)
    .map(it => "{it.score} {english.line(it.fact).sentence()}")
}

fn aired(ranked: Ranked) -> Airing {
  at = date("2026-06-01").start_of_day()
  Airing { id: "a", at, sentence: "", story: ranked.story, games: ranked.fact.games() }
}

// Each team has won as many games as it has lost, so a run of n is one in 2 to the n.
const level: List<Str> = [
  "Foxes Elk bo5 W W W",
  "Owls Foxes bo1 L",
  "Owls Elk bo5 L L L",
  "Owls Foxes bo1 W",
  "Owls Elk bo5 W W W",
  "Foxes Elk bo5 L L L",
]

fn owls_streak(lines: [Str]) -> Ranked {
  ranked(lines).first_where(it => it.fact.scope == Scope { subject: :team("Owls"), unit: :games })
    else panic("the Owls have a streak")
}

test "each doubling of the odds is worth ten points" {
  expect scores(level)
    == ["40 Foxes have lost 4 straight games.", "40 Owls have won 4 straight games."]
}

test "a strong team's streak is less unusual than a weak team's" {
  form = Form { played: 96, won: 78 }
  fact = owls_streak(level).fact
  expect reasons(fact, form).map(reason => reason.points()) == [13]
  expect reasons(fact, Form { ..form, won: 18 }).map(reason => reason.points()) == [93]
}

test "a used fact goes below every other" {
  after = ranked(level, [aired(owls_streak(level))])
  expect after.size > 2 and after.find_where(it => it.is_used()) == after.size - 1
  expect english.line(after[after.size - 1].fact).sentence() == "Owls have won 4 straight games."
}

test "a streak that has grown since it was used comes back, with fewer points" {
  grown = level + ["Owls Elk bo1 W"]
  fresh = owls_streak(grown)
  retold = ranked(grown, [aired(owls_streak(level))]).first_where(it => it.story == fresh.story)
  expect retold.map(it => (it.is_used(), it.score)) == (false, fresh.score - 25)
}

test "a new streak owes nothing to one that was used and then ended" {
  again = level + ["Owls Elk bo7 L W W W W"]
  expect scores(again, [aired(owls_streak(level))]) == scores(again)
}

test "a fact stays used when the same games have to be told another way" {
  after = ranked(level + ["Owls Elk bo1 L@Reef"], [aired(owls_streak(level))])
  expect after.filter(it => it.is_used()).map(it => english.line(it.fact).sentence())
    == ["Owls have won 4 straight games on Dune."]
}

test "using one first meeting leaves the others fresh" {
  lines = level + ["Owls Elk bo1 L@Reef"]
  firsts = ranked(lines).filter(it => it.fact.finding is :first)
  expect firsts.size == 2
  expect ranked(lines, [aired(firsts[0])]).count(it => it.is_used()) == 1
}
