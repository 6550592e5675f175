// What has to be true of series before they're saved, whether they were typed, imported or
// restored.
import ../logbook { Logbook }
import ../series { NameKind, Series, Side }
import ../spellings { key_of }

pub spec fn may_join(added: [Series], log: Logbook) -> Bool {
  adds_no_spelling(added, log)
    and (every series in added {
      every logged in log.series { can_stand_beside(series, logged.value) }
    })
    and every later in 0..added.size {
      every earlier in 0..later { can_stand_beside(added[later], added[earlier]) }
    }
}

// Neither overwrites the other, and no team begins both at once, under any spelling.
pub spec fn can_stand_beside(a: Series, b: Series) -> Bool {
  a.id != b.id and every ours: Side {
    every theirs: Side {
      a.start() != b.start() or key_of(a.team(ours)) != key_of(b.team(theirs))
    }
  }
}

pub spec fn any_mentions(all: [Series], kind: NameKind, name: Text) -> Bool {
  any series in all { series.mentions(kind, name) }
}

// The new series spell each name in one way, which is one of the log's if the log has that name.
pub spec fn adds_no_spelling(added: [Series], log: Logbook) -> Bool {
  every kind: NameKind {
    every name: Text {
      every other: Text {
        if any_mentions(added, kind, name) and key_of(name) == key_of(other) {
          (if any_mentions(added, kind, other) { name == other })
            and if log.mentions(kind, other) { log.mentions(kind, name) }
        }
      }
    }
  }
}

spec fn has_one_spelling_each(log: Logbook) -> Bool {
  every kind: NameKind {
    every a: Text {
      every b: Text {
        if log.mentions(kind, a) and log.mentions(kind, b) and key_of(a) == key_of(b) { a == b }
      }
    }
  }
}

// So no name is ever split by saving, and that includes a save which replaces a series.
pub proof fn saving_splits_no_name(log: Logbook, added: [Series], after: Logbook) {
  require has_one_spelling_each(log) and may_join(added, log)
  require every series in after.series { log.series.has(series) or added.has(series.value) }
  claim has_one_spelling_each(after)
}
