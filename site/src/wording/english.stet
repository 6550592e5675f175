// Puts a fact into English.
import time
import ../rules/fact { Fact }
import ../rules/milestone { Milestone }
import ../rules/outing { Outing, Unit }
import ../rules/record { Record }
import ../rules/scope { Condition, Scope }
import ../rules/series { NameKind }
import ../rules/streak { Streak }
import ../rules/sweep { Sweep }
import ./sentence { Line, Phrase, condition_phrases, names_exactly }

pub fn line(fact: Fact) -> Line {
  claim names_exactly(result.phrases, fact.scope)

  scope = fact.scope
  (lead, count, noun) = core(fact)
  var phrases: List<Phrase> = [
    Phrase { text: scope.subject.name(), role: :subject },
    Phrase { text: lead },
    Phrase { text: count, role: :count },
  ]

  phrases.append(
    condition_phrases(scope, it => is_adjective(it, scope.unit), it => spell(it, scope.unit))
  )
  phrases.push(Phrase { text: noun, role: :count })
  phrases.append(
    condition_phrases(scope, it => not is_adjective(it, scope.unit), it => spell(it, scope.unit))
  )
  Line { phrases, follow_up: follow_up(fact) }
}

// The sentence without its subject or conditions, as in ("have won", "7 straight", "games").
fn core(fact: Fact) -> (Text, Text, Text) {
  is_team = fact.scope.subject is :team(_)
  have = if is_team { "have" } else { "has" }
  (one, many) = if fact.scope.unit == :games { ("game", "games") } else { ("series", "series") }
  match fact.finding {
    :streak(streak, _) => {
      went = if streak.is_winning { "won" } else { "lost" }
      ("{have} {went}", "{streak.outings.size} straight", many)
    }
    :milestone(milestone) => (
      "{if is_team { "are" } else { "is" }} {milestone.to_go()} away from",
      "{milestone.target}",
      if milestone.tally == :wins { "{one} wins" } else { "{many} played" },
    )
    :first => (have, "never played a", one)
  }
}

// Some conditions go before the noun, as in "deciding games" and "best-of-five series".
fn is_adjective(condition: Condition, unit: Unit) -> Bool {
  condition is :in_opener | :in_decider or (condition is :best_of(_) and unit == :series)
}

fn spell(condition: Condition, unit: Unit) -> Text {
  match condition {
    :against(team) => "against {team}"
    :facing(player) => "facing {player}"
    :alongside(player) => "alongside {player}"
    :on_arena(arena) => "on {arena}"
    :in_opener => "opening"
    :in_decider => "deciding"
    :best_of(format) if unit == :series => "best-of-{format.name}"
    :best_of(format) => "in best-of-{format.name}s"
    :after_winning_opener => "after winning game 1"
    :after_losing_opener => "after losing game 1"
  }
}

fn follow_up(fact: Fact) -> Text {
  match fact.finding {
    :streak(streak, some(record)) => about_record(streak, record)
    :streak(streak, none) => about_start(streak)
    :milestone(milestone) => "The count stands at {milestone.outings.size}."
    :first => "It would be the first on record."
  }
}

fn about_start(streak: Streak) -> Text {
  other_result = if streak.is_winning { "loss" } else { "win" }
  match streak.before {
    some(outing) => "The last such {other_result} was on {date(outing.series.day)}."
    none => "There's no such {other_result} on record."
  }
}

fn about_record(streak: Streak, record: Record) -> Text {
  run = if streak.is_winning { "streak" } else { "drought" }
  (length, holder) = (record.outings.size, record.holder.name())
  mark = if record.is_league_wide {
    "the league's longest {run}: {length}, by {holder}"
  } else {
    "their longest such {run}: {length}"
  }

  match record.progress_of(streak) {
    :one_short => "One more would equal {mark}."
    :level => "One more would pass {mark}."
    :past_own_record => "That has passed their previous longest such {run}: {length}."
    :longest_in_league =>
      "That's the league's longest {run}. The next longest is {length}, by {holder}."
  }
}

pub fn about_sweep(sweep: Sweep) -> Text {
  (won, lost) = if sweep.is_one_game { ("A win", "A loss") } else { ("A sweep", "Being swept") }
  "{if sweep.is_winning { won } else { lost }} would make it {sweep.length}."
}

const months: List<Text> = [
  "Jan", "Feb", "Mar", "Apr", "May", "Jun", "Jul", "Aug", "Sep", "Oct", "Nov", "Dec",
]

pub fn date(day: time.Date) -> Text { "{day.day} {months[day.month - 1]} {day.year}" }

// Such as "Won game 2", or "Lost 1–2" for a series.
pub fn outcome(outing: Outing) -> Text {
  went = if outing.is_won() { "Won" } else { "Lost" }
  match outing.part {
    :game(position) => "{went} game {position + 1}"
    :whole => "{went} {outing.series.score(outing.side)}"
  }
}

pub fn cite(outing: Outing) -> Text {
  "{date(outing.series.day)} · {outcome(outing)} vs {outing.opponent()} · {outing.arenas().join(", ")}"
}

pub table name_kind(kind: NameKind) -> Str {
  :team   => "Team"
  :player => "Player"
  :arena  => "Arena"
}
