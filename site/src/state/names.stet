// The renames, which are kept in the browser.
import storage
import widgets/toasts
import ../rules/former_names { FormerName, FormerNames, taken_for }
import ../rules/rename { Rename }
import ../rules/renames { Renames }

live stored = storage.records<Rename>("renames")

pub live is_loading = @stored.is_loading
pub live unreadable_count = @stored.unreadable.size
pub live renames = Renames(@stored.all.values())
pub live former = FormerNames(@renames.all)

// A rename that couldn't be saved is taken back, or whatever was saved next would have its new name
// and the rest wouldn't.
pub fn add(rename: Rename) -> Bool {
  @stored.set(rename.id, rename)
  if await is_saved() { return true }
  @stored.remove(rename.id)
  false
}

pub fn undo(rename: Rename) -> Bool {
  @stored.remove(rename.id)
  if await is_saved() { return true }
  @stored.set(rename.id, rename)
  false
}

pub fn forget(all: [FormerName]) {
  for name in all {
    @stored.change(name.rename_id, rename => rename.is_forgotten = true)
  }
}

// Says which former names were taken for current ones, in what she has just saved or imported.
pub fn announce(met: [FormerName]) {
  if not met.is_empty() { toasts.show("Took {taken_for(met)}.", duration: 10s) }
}

fn is_saved() -> Bool {
  // An earlier failure goes on showing until a save succeeds, so this one is then given a second.
  var turns_of_grace = if @stored.has_failed { 50 } else { 0 }
  while not @stored.is_saved {
    if @stored.has_failed and turns_of_grace <= 0 { return false }
    turns_of_grace -= 1
    await sleep(20ms)
  }

  true
}
