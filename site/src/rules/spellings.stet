// One spelling for each name. If "owls" and "Owls" were two teams, a loss logged under one would
// leave the other's streak standing.
import unicode
import ./logbook { Logbook }

pub type Names { by_key: Map<Text, Text> }

// A saved log may have a name in several spellings. The commonest is kept, or the first of those,
// so that saving a series again always brings the log nearer to having one.
pub fn Names.new(mentions: [Text]) -> Names {
  var uses = Map<Text, Int>(), by_key = Map<Text, Text>()
  for name in mentions { uses.get_or_insert(name, 0) += 1 }
  for name in uses.keys().sorted_by(name => -uses[name]) {
    _ = by_key.get_or_insert(key_of(name), name)
  }

  Names { by_key }
}

// The spelling that's already known, or else this one, which is known from then on.
pub fn Names.spell(edit self, typed: Str) -> Text {
  @by_key.get_or_insert(key_of(typed), tidy(typed))
}

pub fn tidy(typed: Str) -> Text { unicode.trim(typed).words().list().join(" ") }

pub fn without_spaces(typed: Str) -> Text { unicode.words(typed).join("") }

// Two spellings with the same key are one name.
pub fn key_of(typed: Str) -> Text { unicode.name_key(without_spaces(typed)) }

// The spellings of each name that has more than one among these.
pub fn split_names(spellings: [Text]) -> List<List<Text>> {
  var by_key = Map<Text, List<Text>>()
  for spelling in spellings { by_key.get_or_insert(key_of(spelling), []).push(spelling) }
  by_key.values().filter(group => group.size > 1)
}

pub data Spellings { teams: Names, players: Names, arenas: Names }

pub fn Spellings.new(log: Logbook) -> Spellings {
  Spellings {
    teams: Names(log.team_mentions()),
    players: Names(log.player_mentions()),
    arenas: Names(log.arena_mentions()),
  }
}
