// Puts a doubt about the log into words.
import ../rules/clashes { Clash, name_in_both }
import ../rules/doubts { Doubt, Split }
import ../rules/spellings { replace_invisible }
import ./english
import ./korean
import ./language { Language }

// An old file that has no real times could have hundreds.
const most_clashes_listed = 5

pub table caution(language: Language) -> Str {
  :english => "Warning: these facts may be false."
  :korean  => "주의: 아래 내용은 사실과 다를 수 있습니다."
}

pub fn problem(doubt: Doubt, language: Language) -> Text {
  match (doubt, language) {
    (:made_up, :english) => "This is a made-up league."
    (:made_up, :korean) => "실제가 아닌 가상의 리그입니다."
    (:unreadable(count), :english) => "{count} saved series couldn't be read."
    (:unreadable(count), :korean) => "저장된 매치 {count}건을 읽지 못했습니다."
    (:unreadable_renames(count), :english) =>
      "{count.with_noun("saved rename", "saved renames")} couldn't be read."
    (:unreadable_renames(count), :korean) => "저장된 이름 변경 {count}건을 읽지 못했습니다."
    (:splits(_), :english) => "Some names are spelled in more than one way."
    (:splits(_), :korean) => "표기가 둘 이상인 이름이 있습니다."
    (:clashes(_), :english) =>
      "Some series begin at the same moment, with a team or a player in both."
    (:clashes(_), :korean) => "같은 시각에 시작한 매치에 같은 팀이나 선수가 기록되어 있습니다."
  }
}

// A line for each name, or pair of series, that's in doubt.
pub fn details(doubt: Doubt, language: Language) -> List<Text> {
  match doubt {
    :made_up | :unreadable(_) | :unreadable_renames(_) => []
    :splits(splits) => splits.map(split => describe_split(split, language))
    :clashes(clashes) => {
      listed = clashes[..min(clashes.size, most_clashes_listed)]
      var lines = listed.map(clash => describe_clash(clash, language))
      if clashes.size > listed.size { lines.push(language.and_more(clashes.size - listed.size)) }
      lines
    }
  }
}

fn describe_split(split: Split, language: Language) -> Text {
  quoted = split.spellings.map(spelling => "“{replace_invisible(spelling, "□")}”")
  match language {
    :english => "The {split.kind.name} {quoted.join(" and ")}"
    :korean => "{korean.name_kind(split.kind)} {quoted.join(", ")}"
  }
}

fn describe_clash(clash: Clash, language: Language) -> Text {
  (first, second) = (clash.first.value, clash.second.value)
  name = name_in_both(first, second) else panic("a clash has someone in both series")
  (one, other) = ("{first.blue} vs {first.red}", "{second.blue} vs {second.red}")
  match language {
    :english => "{name}, {english.date(first.day)} {first.clock()}: {one}, and {other}"
    :korean => "{name}, {korean.date(first.day)} {first.clock()}: {one} 및 {other}"
  }
}
