// Puts a fact into Korean, in which a game is a 세트 and a series is a 매치. No particle follows a
// name, since the right one depends on how the name is pronounced.
import time
import ../rules/fact { Fact }
import ../rules/outing { Outing, Unit }
import ../rules/record { Record }
import ../rules/scope { Condition, Subject }
import ../rules/series { NameKind }
import ../rules/streak { Streak }
import ../rules/sweep { Sweep }
import ./sentence { Line, Phrase, condition_phrases, names_exactly }

pub fn line(fact: Fact) -> Line {
  claim names_exactly(result.phrases, fact.scope)

  scope = fact.scope
  (count, ending) = core(fact)
  var phrases: List<Phrase> = [Phrase { text: "{name(scope.subject)},", role: :subject }]
  phrases.append(condition_phrases(scope, it => not is_ordinal(it), it => spell(it)))
  phrases.append(condition_phrases(scope, it => is_ordinal(it), it => spell(it)))
  phrases.push(Phrase { text: count, role: :count })
  phrases.push(Phrase { text: ending })
  Line { phrases, follow_up: follow_up(fact) }
}

fn name(subject: Subject) -> Text {
  if subject is :player(player) { "{player} 선수" } else { subject.name() }
}

pub table name_kind(kind: NameKind) -> Str {
  :team   => "팀"
  :player => "선수"
  :arena  => "맵"
}

fn noun(unit: Unit) -> Str {
  if unit == :games { "세트" } else { "매치" }
}

fn run(length: Int, is_winning: Bool) -> Text {
  if is_winning { "{length}연승" } else { "{length}연패" }
}

fn core(fact: Fact) -> (Text, Text) {
  unit = noun(fact.scope.unit)
  match fact.finding {
    :streak(streak, _) => ("{unit} {run(streak.outings.size, streak.is_winning)}", "중입니다")
    :milestone(milestone) if milestone.tally == :wins =>
      ("{unit} 통산 {milestone.target}승까지", "{milestone.to_go()}승 남았습니다")
    :milestone(milestone) =>
      ("{unit} 통산 {milestone.target}회 출전까지", "{milestone.to_go()}회 남았습니다")
    :first => ("{unit} 출전 기록이", "아직 없습니다")
  }
}

// These have to be next to the noun, as in "첫 세트".
fn is_ordinal(condition: Condition) -> Bool { condition is :in_opener | :in_decider }

fn spell(condition: Condition) -> Text {
  match condition {
    :against(team) => "{team} 상대"
    :facing(player) => "{player} 선수 상대"
    :alongside(player) => "{player} 선수와 함께 뛴"
    :on_arena(arena) => "{arena} 맵"
    :in_opener => "첫"
    :in_decider => "최종 결정"
    :best_of(:one) => "단판"
    :best_of(format) => "{format.games}전 {format.wins_needed}선승제"
    :after_winning_opener => "1세트를 이긴"
    :after_losing_opener => "1세트를 내준"
  }
}

fn follow_up(fact: Fact) -> Text {
  match fact.finding {
    :streak(streak, some(record)) => about_record(streak, record)
    :streak(streak, none) => about_start(streak)
    :milestone(milestone) => {
      "현재 {milestone.outings.size}{if milestone.tally == :wins { "승" } else { "회" }}입니다."
    }
    :first => "성사되면 기록상 처음입니다."
  }
}

fn about_start(streak: Streak) -> Text {
  other_result = if streak.is_winning { "패배" } else { "승리" }
  match streak.before {
    some(outing) => "같은 조건에서 마지막 {other_result}는 {date(outing.series.day)}입니다."
    none => "같은 조건에서 {other_result} 기록은 없습니다."
  }
}

fn about_record(streak: Streak, record: Record) -> Text {
  (held, holder) = (run(record.outings.size, streak.is_winning), name(record.holder))
  one_more = if streak.is_winning { "한 번 더 이기면" } else { "한 번 더 지면" }
  longest = if streak.is_winning { "최다 연승" } else { "최다 연패" }
  mark = if record.is_league_wide {
    "리그 최다 기록({holder}, {held})"
  } else {
    "같은 조건 자체 최다 기록({held})"
  }

  match record.progress_of(streak) {
    :one_short => "{one_more} {mark}과 타이입니다."
    :level => "{one_more} {mark}을 넘어섭니다."
    :past_own_record => "종전 {mark}을 이미 넘어섰습니다."
    :longest_in_league => "리그 {longest} 기록입니다. 그다음으로 긴 기록은 {held}({holder})입니다."
  }
}

pub fn about_sweep(sweep: Sweep) -> Text {
  (won, lost) = if sweep.is_one_game { ("이기면", "지면") } else { ("스윕하면", "스윕당하면") }
  "이번에 {if sweep.is_winning { won } else { lost }} {run(sweep.length, sweep.is_winning)}입니다."
}

pub fn date(day: time.Date) -> Text { "{day.year}년 {day.month}월 {day.day}일" }

pub fn cite(outing: Outing) -> Text {
  went = if outing.is_won() { "승" } else { "패" }
  result = match outing.part {
    :game(position) => "{position + 1}세트 {went}"
    :whole => "{outing.series.score(outing.side)} {went}"
  }

  "{date(outing.series.day)} · {outing.opponent()} 상대 {result} · {outing.arenas().join(", ")}"
}
