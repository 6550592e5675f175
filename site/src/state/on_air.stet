// The facts that have been used on air, which are kept in the browser.
import page
import storage
import widgets/toasts
import ../rules/airing { Airing }
import ../rules/ranking { Ranked }
import ../rules/series { NameKind }
import ./desk
import ./names

live stored = storage.records<Airing>("airings")

pub live is_loading = @stored.is_loading
pub live unreadable_count = @stored.unreadable.size
pub live saved = @stored.all
pub live airings = @saved.values().map(airing => names.renames.airing_now(airing))

pub fn names_of(kind: NameKind) -> List<Text> {
  Set.of(@airings.flat_map(airing => airing.story.scope.names_of(kind))).into_list()
}

pub action mark_used(ranked: Ranked, sentence: Text) {
  skip if running

  id = page.uuid()
  airing = Airing(id, Clock.now(), sentence, ranked.fact)
  @stored.set(id, Airing { ..airing, renames_seen: names.renames.latest() })
  desk.keep_teams()
  offer_undo(id)

  // The fact sinks at once, so the second half of a double click would land on the next one.
  await sleep(400ms)
}

action offer_undo(id: Text) {
  overlap if running

  if await toasts.show_with_button("Marked as used on air.", "Undo") { @stored.remove(id) }
}

pub fn forget(all: [Airing]) {
  for airing in all { @stored.remove(airing.id) }
}

// Forgets what was said about these teams and players.
pub fn forget_about(gone: [Text]) {
  forget(@airings.filter(airing => gone.any(name => name == airing.story.scope.subject.name())))
}
