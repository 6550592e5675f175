// Undo for a deletion: putting a series back into a log that may have changed since.
import ./checker { booking, checked }
import ./entry { Entry }
import ./logbook { Logbook }
import ./series { Series, Side }
import ./specs/admission { can_stand_beside, may_join }
import ./specs/as_typed { is_as_typed }

// A deleted series in the spellings that the log has now, or none if another has taken its place.
// `log_then` is the log that it was deleted from.
pub fn restored(deleted: Series, log_then: Logbook, log: Logbook) -> Series? {
  claim (result is none) == any logged in log.series {
    logged.id == deleted.id
      or not (log_then.series.has(logged) or can_stand_beside(deleted, logged.value))
  }

  claim if result is some(series) {
    series == deleted or (is_as_typed(series, Entry.of(deleted)) and may_join([series], log))
  }

  is_displaced = log.series.any(logged => {
    logged.id == deleted.id
      or (share_a_booking(deleted, logged.value) and not log_then.series.has(logged))
  })

  if is_displaced { return none }

  // One that was in a clash, or has the same name on both sides, can't pass, but mustn't be lost.
  checked(Entry.of(deleted), log, deleted.day) catch _ { deleted }
}

pub fn share_a_booking(a: Series, b: Series) -> Bool {
  a.start() == b.start()
    and Side.all.any(ours => Side.all.any(theirs => booking(a, ours) == booking(b, theirs)))
}
