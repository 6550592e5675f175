// A rename as it's typed, and the checks that it has to pass.
import ./entry { is_player_separator }
import ./former_names { FormerName, FormerNames }
import ./logbook { Logbook }
import ./made_up { is_made_up }
import ./rename { Obstacle, Rename }
import ./series { NameKind }
import ./specs/joining { is_clear }
import ./spellings { key_of, spellings_of, tidy }

pub data Request { kind: NameKind, picked: Text, typed: Text }

pub type Refusal =
  | not_in_log(NameKind)
  | no_name
  | separator_in_name
  | unchanged
  | anothers(FormerName)
  | blocked(Rename, Obstacle)
  | not_saved

pub data Proposal { rename: Rename, is_merge: Bool }

// How many series have this name, in any spelling. `known` is the log's names of that kind.
pub fn series_with(kind: NameKind, name: Text, known: [Text], log: Logbook) -> Int {
  spellings = spellings_of(name, known)
  log.series.count(series => spellings.any(spelling => series.has_name(kind, spelling)))
}

// `prepared` is the names of that kind in her airings, cues and picks. They may be spelled as the
// log no longer does.
pub fn propose(
  request: Request,
  log: Logbook,
  sample_ids: Set<Text>,
  former: FormerNames,
  prepared: [Text],
  id: Text,
  number: Int,
) -> Proposal {
  claim if succeeds { is_clear(result.rename, log.series) }

  // It takes all of the log's spellings of the two names, and no other name.
  claim if succeeds {
    result.rename.kind == request.kind
      and key_of(result.rename.to) == key_of(tidy(request.typed))
      and every name: Text {
        if log.mentions(request.kind, name) {
          result.rename.spellings.has(name)
            == (key_of(name) == key_of(request.picked)
              or key_of(name) == key_of(tidy(request.typed)))
        }
      }
  }

  (kind, typed) = (request.kind, tidy(request.typed))
  known = log.names(kind)
  own = spellings_of(request.picked, known)
  if own.is_empty() or tidy(request.picked).is_empty() { fail Refusal.not_in_log(kind) }
  if typed.is_empty() { fail Refusal.no_name }
  if kind == :player and typed.chars.any(letter => is_player_separator(letter)) {
    fail Refusal.separator_in_name
  }

  if own == [typed] { fail Refusal.unchanged }
  if former.find(kind, typed) is some(name) and key_of(name.current) != key_of(request.picked) {
    fail Refusal.anothers(name)
  }

  others = spellings_of(typed, known).filter(spelling => not own.has(spelling))
  is_merge = not others.is_empty()
  unlogged = Set.of(prepared).into_list().filter(name => not known.has(name))
  old_ones = spellings_of(request.picked, unlogged)
  new_ones = spellings_of(typed, unlogged).filter(spelling => not old_ones.has(spelling))
  from = commonest(own, kind, log)
  to = if is_merge { commonest(others, kind, log) } else { typed }
  rename = Rename {
    id,
    number,
    kind,
    from,
    to,
    spellings: own + others + old_ones + if is_merge { new_ones } else { [to] },
    displaced: if is_merge { [] } else { new_ones },
    was_made_up: is_made_up(kind, from, log, sample_ids),
  }

  if rename.obstacle_among(log.series) is some(obstacle) { fail Refusal.blocked(rename, obstacle) }
  Proposal { rename, is_merge }
}

fn commonest(spellings: [Text], kind: NameKind, log: Logbook) -> Text {
  require not spellings.is_empty()

  mentions = log.all_mentions(kind)
  spellings.sorted_by(spelling => -mentions.count(name => name == spelling))[0]
}
