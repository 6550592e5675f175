// Finding a name by what's typed in a search box. Spellings that the log takes for one name find
// each other.
import text_search
import ./spellings { key_of }

fn loosely_contains(text: Str, typed: Str) -> Bool {
  text_search.contains(key_of(text), key_of(typed))
}

// `names` are those in the sentence. Its other spaces only give way around one of them, or "Son"
// would find "games on Dune".
pub fn finds_sentence(typed: Str, sentence: Str, names: [Text]) -> Bool {
  text_search.contains(sentence, typed.trim())
    or names.any(name => loosely_contains(name, typed))
    or (names.any(name => loosely_contains(typed, name)) and loosely_contains(sentence, typed))
}

// A data table looks for each word of a search just as it's spelled. So a row is also given the
// words that are another spelling of one of its names, or of part of one.
pub type Aliases { by_name: Map<Text, Text> }

pub fn Aliases.new(words: [Text], known: [Text]) -> Aliases {
  var by_name = Map<Text, Text>()
  for word in words {
    for name in known {
      if not text_search.contains(name, word) and loosely_contains(name, word) {
        by_name.get_or_insert(name, "").add("{word} ")
      }
    }
  }

  Aliases { by_name }
}

pub fn Aliases.of(self, names: [Text]) -> Text {
  names.filter_map(name => copy @by_name.get(name)).join("")
}
