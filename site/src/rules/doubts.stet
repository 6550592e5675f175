// What's wrong with the log, such that a fact from it may be false. The screen and the copied cue
// sheet both warn from one list of these.
import ./clashes { Clash }
import ./former_names { FormerNames }
import ./series { NameKind }
import ./spellings { split_names }

pub type Doubt =
  | made_up
  | unreadable(count: Int)
  | unreadable_renames(count: Int)
  | splits(List<Split>)
  | clashes(List<Clash>)

// Saved series are shown and counted as they were spelled, so a name with two spellings is split.
pub data Split { kind: NameKind, spellings: List<Text> }

// So is one that the log also has under a former name, as when Undo has brought back a series that
// a merge couldn't take.
pub fn splits_among(kind: NameKind, known: [Text], former: FormerNames) -> List<Split> {
  left_behind = known.filter_map(name => former.find(kind, name)
    .map(it => Split { kind, spellings: [name, it.current] }))
  split_names(known).map(spellings => Split { kind, spellings }) + left_behind
}

pub fn all_doubts(
  has_sample: Bool,
  unreadable_count: Int,
  unreadable_renames: Int,
  splits: [Split],
  clashes: [Clash],
) -> List<Doubt> {
  var doubts = List<Doubt>()
  if has_sample { doubts.push(:made_up) }
  if unreadable_count > 0 { doubts.push(:unreadable(unreadable_count)) }
  if unreadable_renames > 0 { doubts.push(:unreadable_renames(unreadable_renames)) }
  if not splits.is_empty() { doubts.push(:splits(splits)) }
  if not clashes.is_empty() { doubts.push(:clashes(clashes)) }
  doubts
}
