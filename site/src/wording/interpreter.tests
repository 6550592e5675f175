// An interpreter, who is given only the Korean text and a list of names, and puts it into English
// for the fact-checker. It shares no code with either wording, and refuses what it can't read.
import ./fact_checker { Cue }

pub data Cast { teams: List<Text>, players: List<Text>, arenas: List<Text> }

// In a pattern, _ stands for any text. Its meaning has that text where it says #1, #2 and so on.
type Phrasebook = List<(Str, Str)>

const counts: Phrasebook = [
  ("세트 _연승 중입니다.", "have won #1 straight games"),
  ("세트 _연패 중입니다.", "have lost #1 straight games"),
  ("매치 _연승 중입니다.", "have won #1 straight series"),
  ("매치 _연패 중입니다.", "have lost #1 straight series"),
  ("세트 통산 _승까지 _승 남았습니다.", "are #2 away from #1 game wins"),
  ("매치 통산 _승까지 _승 남았습니다.", "are #2 away from #1 series wins"),
  ("세트 통산 _회 출전까지 _회 남았습니다.", "are #2 away from #1 games played"),
  ("매치 통산 _회 출전까지 _회 남았습니다.", "are #2 away from #1 series played"),
  ("세트 출전 기록이 아직 없습니다.", "have never played a game"),
]

const follow_ups: Phrasebook = [
  ("같은 조건에서 마지막 패배는 _년 _월 _일입니다.", "The last such loss was on #3 month#2 #1."),
  ("같은 조건에서 마지막 승리는 _년 _월 _일입니다.", "The last such win was on #3 month#2 #1."),
  ("같은 조건에서 패배 기록은 없습니다.", "There's no such loss on record."),
  ("같은 조건에서 승리 기록은 없습니다.", "There's no such win on record."),
  (
    "한 번 더 이기면 리그 최다 기록(_, _연승)과 타이입니다.",
    "One more would equal the league's longest streak: #2, by #1.",
  ),
  (
    "한 번 더 지면 리그 최다 기록(_, _연패)과 타이입니다.",
    "One more would equal the league's longest drought: #2, by #1.",
  ),
  (
    "한 번 더 이기면 리그 최다 기록(_, _연승)을 넘어섭니다.",
    "One more would pass the league's longest streak: #2, by #1.",
  ),
  (
    "한 번 더 지면 리그 최다 기록(_, _연패)을 넘어섭니다.",
    "One more would pass the league's longest drought: #2, by #1.",
  ),
  (
    "리그 최다 연승 기록입니다. 그다음으로 긴 기록은 _연승(_)입니다.",
    "That's the league's longest streak. The next longest is #1, by #2.",
  ),
  (
    "리그 최다 연패 기록입니다. 그다음으로 긴 기록은 _연패(_)입니다.",
    "That's the league's longest drought. The next longest is #1, by #2.",
  ),
  (
    "한 번 더 이기면 같은 조건 자체 최다 기록(_연승)과 타이입니다.",
    "One more would equal their longest such streak: #1.",
  ),
  (
    "한 번 더 지면 같은 조건 자체 최다 기록(_연패)과 타이입니다.",
    "One more would equal their longest such drought: #1.",
  ),
  (
    "한 번 더 이기면 같은 조건 자체 최다 기록(_연승)을 넘어섭니다.",
    "One more would pass their longest such streak: #1.",
  ),
  (
    "한 번 더 지면 같은 조건 자체 최다 기록(_연패)을 넘어섭니다.",
    "One more would pass their longest such drought: #1.",
  ),
  (
    "종전 같은 조건 자체 최다 기록(_연승)을 이미 넘어섰습니다.",
    "That has passed their previous longest such streak: #1.",
  ),
  (
    "종전 같은 조건 자체 최다 기록(_연패)을 이미 넘어섰습니다.",
    "That has passed their previous longest such drought: #1.",
  ),
  ("성사되면 기록상 처음입니다.", "It would be the first on record."),
]

// A milestone's follow-up has to count in the same thing as its sentence.
const standings_in_wins: Phrasebook = [("현재 _승입니다.", "The count stands at #1.")]
const standings_in_appearances: Phrasebook = [("현재 _회입니다.", "The count stands at #1.")]

const stakes: Phrasebook = [
  ("스윕하면 _연승입니다.", "A sweep would make it #1."),
  ("스윕당하면 _연패입니다.", "Being swept would make it #1."),
  ("이기면 _연승입니다.", "A win would make it #1."),
  ("지면 _연패입니다.", "A loss would make it #1."),
]

const citations: Phrasebook = [
  ("_년 _월 _일 · _ 상대 _세트 승 · _", "#3 month#2 #1 · Won game #5 vs #4 · #6"),
  ("_년 _월 _일 · _ 상대 _세트 패 · _", "#3 month#2 #1 · Lost game #5 vs #4 · #6"),
  ("_년 _월 _일 · _ 상대 _–_ 승 · _", "#3 month#2 #1 · Won #5–#6 vs #4 · #7"),
  ("_년 _월 _일 · _ 상대 _–_ 패 · _", "#3 month#2 #1 · Lost #5–#6 vs #4 · #7"),
  ("외 _건", "and #1 earlier"),
]

pub fn interpret(korean: Cue, cast: Cast) -> Cue {
  sentence = interpret_sentence(korean.sentence, cast)
  standings = if sentence.contains(" wins") { standings_in_wins } else { standings_in_appearances }
  (first, this_time) = korean.follow_up.cut_text(" 이번에 ")
  var follow_up = translate(first, if sentence.contains(" away ") { standings } else { follow_ups })
  if this_time is some(second) { follow_up.add(" {translate(second, stakes)}") }
  Cue { sentence, follow_up, support: korean.support.map(line => translate(line, citations)) }
}

// A sentence is its subject, then its conditions, and then its count.
fn interpret_sentence(korean: Str, cast: Cast) -> Text {
  subjects = cast.teams.map(team => ("{team}, ", copy team))
    + cast.players.map(player => ("{player} 선수, ", copy player))
  var rest: Text = korean, named = ""
  subject = take_word(edit rest, subjects) else panic("this has no subject: {korean}")
  conditions = conditions_for(cast, korean.contains(" 매치 "))
  while take_word(edit rest, conditions) is some(condition) { named.add(" {condition}") }
  "{subject} {translate(rest, counts)}{named}."
}

fn conditions_for(cast: Cast, is_in_series: Bool) -> List<(Text, Text)> {
  var all: List<(Text, Text)> = [
    ("첫 ", "opening"),
    ("최종 결정 ", "deciding"),
    ("1세트를 이긴 ", "after winning game 1"),
    ("1세트를 내준 ", "after losing game 1"),
  ]

  formats: Phrasebook = [
    ("단판 ", "one"), ("3전 2선승제 ", "three"), ("5전 3선승제 ", "five"),
    ("7전 4선승제 ", "seven"),
  ]
  for (korean, games) in formats {
    all.push((korean, if is_in_series { "best-of-{games}" } else { "in best-of-{games}s" }))
  }

  for team in cast.teams { all.push(("{team} 상대 ", "against {team}")) }
  for arena in cast.arenas { all.push(("{arena} 맵 ", "on {arena}")) }
  for player in cast.players {
    all.push(("{player} 선수 상대 ", "facing {player}"))
    all.push(("{player} 선수와 함께 뛴 ", "alongside {player}"))
  }

  all
}

// Takes one of these words off the front of the text, and returns its meaning.
fn take_word(edit text: Text, words: [(Text, Text)]) -> Text? {
  (korean, meaning) = try words.first_where(word => text.starts_with(word.0))
  text = copy text[korean.size..]
  meaning
}

fn translate(korean: Str, phrasebook: [(Str, Str)]) -> Text {
  for (pattern, meaning) in phrasebook {
    blanks = fill(pattern, korean) else continue
    var english: Text = meaning
    for at, blank in blanks { english = english.replace("#{at + 1}", blank) }
    for at, month in "Jan Feb Mar Apr May Jun Jul Aug Sep Oct Nov Dec".words().list() {
      english = english.replace("month{at + 1} ", "{month} ")
    }

    return english
  }

  panic("this can't be read: {korean}")
}

// What stands in the pattern's blanks, if the text has just its words around them.
fn fill(pattern: Str, text: Str) -> List<Text>? {
  pieces = pattern.split('_').list()
  var rest = try text.strip_prefix(pieces[0]), blanks = List<Text>()
  for piece in pieces[1..] {
    (blank, after) = if piece.is_empty() { (rest, some("")) } else { rest.cut_text(piece) }
    blanks.push(blank)
    rest = try after
  }

  if rest.is_empty() { blanks } else { none }
}
