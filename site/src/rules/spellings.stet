// One spelling for each name. If "owls" and "Owls" were two teams, a loss logged under one would
// leave the other's streak standing.
import unicode
import ./logbook { Logbook }

pub type Names { by_key: Map<Text, Text> }

pub fn Names.new(known: [Text]) -> Names {
  Names { by_key: Map.of(known, name => (key_of(name), name)) }
}

// The spelling that's already known, or else this one, which is known from then on.
pub fn Names.spell(edit self, typed: Str) -> Text {
  @by_key.get_or_insert(key_of(typed), tidy(typed))
}

pub fn tidy(typed: Str) -> Text { unicode.trim(typed).words().list().join(" ") }

pub fn without_spaces(typed: Str) -> Text { unicode.words(typed).join("") }

// Two spellings with the same key are one name.
pub fn key_of(typed: Str) -> Text { unicode.name_key(without_spaces(typed)) }

pub data Spellings { teams: Names, players: Names, arenas: Names }

pub fn Spellings.new(log: Logbook) -> Spellings {
  Spellings {
    teams: Names(log.teams()),
    players: Names(log.players()),
    arenas: Names(log.arenas()),
  }
}
