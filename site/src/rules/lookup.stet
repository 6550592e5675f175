// Finding a name by what's typed in a search box. Spellings that the log takes for one name find
// each other.
import text_search
import ./former_names { FormerNames }
import ./scope { Scope }
import ./series { NameKind }
import ./spellings { key_of }

fn loosely_contains(text: Str, typed: Str) -> Bool {
  text_search.contains(key_of(text), key_of(typed))
}

// `names` are those in the sentence. Its other spaces only give way around one of them, or "Son"
// would find "games on Dune".
pub fn finds_sentence(typed: Str, sentence: Str, names: [Text]) -> Bool {
  text_search.contains(sentence, typed.trim())
    or names.any(name => loosely_contains(name, typed))
    or (names.any(name => loosely_contains(typed, name)) and loosely_contains(sentence, typed))
}

// Whether it would find the sentence if one of its names were still a former one.
pub fn finds_by_former_name(typed: Str, sentence: Str, scope: Scope, former: FormerNames) -> Bool {
  NameKind.all.any(kind => scope.names_of(kind).any(name => {
    former.of(kind, name).any(was => finds_sentence(typed, sentence.replace(name, was), [was]))
  }))
}

// A data table looks for each word of a search just as it's spelled. So a row is also given the
// words that are another spelling of one of its names, or a former one, or part of either.
pub type Aliases { by_kind: Map<NameKind, Map<Text, Text>> }

pub fn Aliases.new(
  words: [Text],
  former: FormerNames,
  known: fn(NameKind) -> List<Text>,
) -> Aliases {
  var by_kind = Map<NameKind, Map<Text, Text>>()
  for word in words {
    for kind in NameKind.all {
      for name in known(kind) {
        if text_search.contains(name, word) { continue }
        if loosely_contains(name, word)
            or former.of(kind, name).any(was => loosely_contains(was, word)) {
          by_kind.get_or_insert(kind, Map()).get_or_insert(name, "").add("{word} ")
        }
      }
    }
  }

  Aliases { by_kind }
}

pub fn Aliases.of(self, kind: NameKind, names: [Text]) -> Text {
  by_name = @by_kind.get(kind) else return ""
  names.filter_map(name => copy by_name.get(name)).join("")
}
