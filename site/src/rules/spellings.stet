// One spelling for each name. If "owls" and "Owls" were two teams, a loss logged under one would
// leave the other's streak standing.
import unicode
import ./logbook { Logbook }
import ./series { NameKind }

pub type Names { by_key: Map<Text, Text> }
  claim every key, spelling in @by_key { key_of(spelling) == key }

// The one spelling for this name, once it has been met.
pub spec fn Names.given(self, name: Text) -> Text? { @by_key.get(key_of(name)) }

pub spec fn Names.keeps(self, earlier: Names) -> Bool {
  every key, spelling in earlier.by_key { @by_key.get(key) == spelling }
}

// A saved log may have a name in several spellings. The commonest is kept, or the first of those,
// so that saving a series again always brings the log nearer to having one.
pub fn Names.new(mentions: [Text]) -> Names {
  claim every name in mentions {
    result.given(name) is some(spelling) and mentions.has(spelling)
  }

  var uses = Map<Text, Int>(), by_key = Map<Text, Text>()
  for at, name in mentions {
    invariant every other: Text { uses.has(other) == mentions[..at].has(other) }

    uses.get_or_insert(name, 0) += 1
  }

  commonest_first = uses.keys().sorted_by(name => -uses[name])
  prove every name: Text { commonest_first.has(name) == mentions.has(name) }
  for at, name in commonest_first {
    invariant every key, spelling in by_key { key_of(spelling) == key and mentions.has(spelling) }
    invariant every done in commonest_first[..at] { by_key.has(key_of(done)) }

    _ = by_key.get_or_insert(key_of(name), name)
  }

  Names { by_key }
}

// The spelling that's already known, or else this one, which is known from then on.
pub fn Names.spell(edit self, typed: Str) -> Text {
  claim @given(result) == result and @keeps(old self) and key_of(result) == key_of(tidy(typed))

  spelling = tidy(typed)
  @by_key.get_or_insert(key_of(spelling), spelling)
}

pub fn tidy(typed: Str) -> Text {
  unicode.trim(replace_invisible(typed, "")).words().list().join(" ")
}

pub fn without_spaces(typed: Str) -> Text { unicode.words(replace_invisible(typed, "")).join("") }

// A pasted name may bring a zero-width space or a direction mark, which nobody can see to remove.
pub fn replace_invisible(typed: Str, mark: Str) -> Text {
  unicode.split_where(typed, letter => is_invisible(letter)).join(mark)
}

fn is_invisible(letter: Char) -> Bool {
  unicode.is_default_ignorable(letter)
    or (unicode.category(letter) is :control | :format and not letter.is_space())
}

// Two spellings with the same key are one name.
pub fn key_of(typed: Str) -> Text { unicode.name_key(without_spaces(typed)) }

// Those of `known` that are this name, however they're spelled.
pub fn spellings_of(name: Str, known: [Text]) -> List<Text> {
  claim every spelling: Text {
    result.has(spelling) == (known.has(spelling) and key_of(spelling) == key_of(name))
  }

  sought = key_of(name)
  known.filter(spelling => key_of(spelling) == sought)
}

// The spellings of each name that has more than one among these.
pub fn split_names(spellings: [Text]) -> List<List<Text>> {
  claim every a in spellings {
    every b in spellings {
      if a != b and key_of(a) == key_of(b) {
        any group in result { group.has(a) and group.has(b) }
      }
    }
  }

  var by_key = Map<Text, List<Text>>()
  for at, spelling in spellings {
    invariant every done in spellings[..at] {
      by_key.get(key_of(done)) is some(group) and group.has(done)
    }

    by_key.get_or_insert(key_of(spelling), []).push(spelling)
  }

  by_key.values().filter(group => group.size > 1)
}

pub data Spellings { teams: Names, players: Names, arenas: Names }

pub fn Spellings.new(log: Logbook) -> Spellings {
  claim result.follows(log)

  Spellings {
    teams: Names(log.all_mentions(:team)),
    players: Names(log.all_mentions(:player)),
    arenas: Names(log.all_mentions(:arena)),
  }
}

pub spec fn Spellings.given(self, kind: NameKind, name: Text) -> Text? {
  match kind {
    :team => @teams.given(name)
    :player => @players.given(name)
    :arena => @arenas.given(name)
  }
}

// Each of the log's names is given a spelling that the log has.
pub spec fn Spellings.follows(self, log: Logbook) -> Bool {
  every kind: NameKind {
    every name: Text {
      if log.mentions(kind, name) {
        @given(kind, name) is some(spelling) and log.mentions(kind, spelling)
      }
    }
  }
}

pub spec fn Spellings.keeps(self, earlier: Spellings) -> Bool {
  @teams.keeps(earlier.teams) and @players.keeps(earlier.players) and @arenas.keeps(earlier.arenas)
}
