// The facts that have been used on air, which are kept in the browser.
import page
import storage
import widgets/toasts
import ../rules/airing { Airing }
import ../rules/ranking { Ranked }

live stored = storage.records<Airing>("airings")

pub live is_loading = @stored.is_loading
pub live unreadable_count = @stored.unreadable.size
pub live airings = @stored.all.values()

pub action mark_used(ranked: Ranked, sentence: Text) {
  skip if running

  id = page.uuid()
  @stored.set(id, Airing(id, Clock.now(), sentence, ranked.fact))
  offer_undo(id)

  // The fact sinks at once, so the second half of a double click would land on the next one.
  await sleep(400ms)
}

action offer_undo(id: Text) {
  overlap if running

  if await toasts.show_with_button("Marked as used on air.", "Undo") { @stored.remove(id) }
}

pub fn forget(all: [Airing]) {
  for airing in all { @stored.remove(airing.id) }
}

// Forgets what was said about these teams and players.
pub fn forget_about(names: [Text]) {
  forget(@airings.filter(airing => names.any(name => name == airing.story.scope.subject.name())))
}
