// The names that renames have left behind. Each means its bearer's current name until it's
// forgotten.
import ./entry { Entry, GameEntry }
import ./rename { Rename }
import ./series { NameKind }
import ./spellings { key_of }

// `rename_id` is that of the rename which left it behind.
pub data FormerName {
  key rename_id: Text,
  kind: NameKind,
  former: Text,
  current: Text,
  was_made_up: Bool,
}

// `by_kind` goes by the key of the former name, and `by_bearer` by that of the current one.
pub type FormerNames {
  by_kind: Map<NameKind, Map<Text, FormerName>>,
  by_bearer: Map<(NameKind, Text), List<Text>>,
}

// `renames` has the oldest first.
pub fn FormerNames.new(renames: [Rename]) -> FormerNames {
  var by_kind = Map<NameKind, Map<Text, FormerName>>()
  for rename in renames {
    (left, taken) = (key_of(rename.from), key_of(rename.to))
    edit by_key = by_kind.get_or_insert(rename.kind, Map())
    by_key.retain((name, _) => name != left and name != taken)
    for _, edit earlier in by_key {
      bearer = key_of(earlier.current)
      if bearer == left or bearer == taken { earlier.current = copy rename.to }
    }

    if left != taken and not rename.is_forgotten {
      by_key[left] = FormerName {
        rename_id: rename.id,
        kind: rename.kind,
        former: rename.from,
        current: rename.to,
        was_made_up: rename.was_made_up,
      }
    }
  }

  var by_bearer = Map<(NameKind, Text), List<Text>>()
  for name in by_kind.values().flat_map(by_key => by_key.values()) {
    by_bearer.get_or_insert((name.kind, key_of(name.current)), []).push(name.former)
  }

  FormerNames { by_kind, by_bearer }
}

pub fn FormerNames.all(self) -> List<FormerName> {
  NameKind.all.flat_map(kind => @by_kind.get(kind)?.values() else [])
}

// What this name used to be called.
pub fn FormerNames.of(self, kind: NameKind, name: Str) -> List<Text> {
  if not @by_kind.has(kind) { return [] }
  @by_bearer.get((kind, key_of(name))) else []
}

pub fn FormerNames.find(self, kind: NameKind, typed: Str) -> FormerName? {
  by_key = try @by_kind.get(kind)
  by_key.get(key_of(typed))
}

// What was typed, unless that's a former name.
pub fn FormerNames.current(self, kind: NameKind, typed: Str) -> Text {
  @find(kind, typed)?.current else typed
}

// The same, and a former name is noted in `met`, so that the page can say what it took it for.
pub fn FormerNames.read(self, kind: NameKind, typed: Str, edit met: Set<FormerName>) -> Text {
  name = @find(kind, typed) else return typed
  met.add(name)
  name.current
}

// The entry under current names, and the former names that it had.
pub fn FormerNames.read_entry(self, typed: Entry) -> (Entry, List<FormerName>) {
  var entry = typed, met = Set<FormerName>()
  entry.blue = @read(:team, typed.blue, edit met)
  entry.red = @read(:team, typed.red, edit met)
  for edit game in entry.games { @read_game(edit game, edit met) }
  (entry, met.into_list())
}

// Gives one game its current names, whether it's from the form or from a row of a file.
pub fn FormerNames.read_game(self, edit game: GameEntry, edit met: Set<FormerName>) {
  game.arena = @read(:arena, game.arena, edit met)
  for edit player in game.blue_players { player = @read(:player, player, edit met) }
  for edit player in game.red_players { player = @read(:player, player, edit met) }
}

// Such as "Owls for Apex, and Ann for Zoe".
pub fn taken_for(met: [FormerName]) -> Text {
  met.map(name => "{name.former} for {name.current}").join(", and ")
}
