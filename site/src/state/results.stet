// The results log, which is kept in the browser. Other files change it only through the functions
// here.
import storage
import widgets/toasts
import ../rules/doubts { all_doubts, splits_among }
import ../rules/logbook { Logbook }
import ../rules/made_up { is_sample }
import ../rules/outing { all_outings }
import ../rules/restoring { restored, share_a_booking }
import ../rules/sample_league { sample_league }
import ../rules/series { NameKind, Series }
import ../rules/specs/admission { may_join }
import ./names

live stored = storage.records<Series>("series")
live has_visited = storage.slot("has-visited", false)

live current = names.renames.results_now(@stored.all)

pub live is_loading = @stored.is_loading or names.is_loading
pub live saved = @stored.all
pub live is_unavailable = @stored.is_unavailable
pub live log = Logbook.stored(@current)
pub live outings = all_outings(@log)
pub live teams = @log.teams()
pub live arenas = @log.arenas()
pub live players = @log.players()

pub live sample_ids =
  Set.of(@saved.keys().filter(id => is_sample(Series { ..@saved[id], id }, renames: names.renames)))

live splits = NameKind.all.flat_map(kind => splits_among(kind, names_of(kind), names.former))

pub live doubts = all_doubts(
  not @sample_ids.is_empty(),
  @stored.unreadable.size,
  names.unreadable_count,
  @splits,
  @log.clashes,
)

task welcome {
  run while not @is_loading

  if @has_visited.value { return }
  load_sample()
  @has_visited.set(true)
}

pub fn find(id: Str) -> Series? { Series { ..try @current.get(id), id } }

pub fn names_of(kind: NameKind) -> List<Text> {
  match kind {
    :team => @teams
    :player => @players
    :arena => @arenas
  }
}

pub fn add(all: [Series]) {
  proved require may_join(all, @log)

  store(all)
}

// Saves a series in place of any that has its id.
pub fn save(series: Series) {
  proved require may_join([series], @log.without(series.id))

  store([series])
}

// The sample has its own spellings and dates, so it only ever goes into an empty log.
pub fn load_sample() {
  if @stored.all.is_empty() { store(sample_league()) }
}

// This checks nothing, so other files save only through the functions above.
fn store(all: [Series]) {
  renames_seen = names.renames.latest()
  for series in all {
    @stored.set(series.id, Series { ..copy series, renames_seen })
  }
}

pub action delete(series: Series) {
  skip if running

  offer_to_restore(series, @log, names.renames.latest())
  @stored.remove(series.id)

  // The next row moves up at once, into the way of a double click.
  await sleep(400ms)
}

action offer_to_restore(series: Series, log_then: Logbook, renames_seen: Int) {
  overlap if running

  if not await toasts.show_with_button("Deleted {series.blue} vs {series.red}.", "Undo") { return }

  // One that it already clashed with hasn't taken its place, whatever they've both been renamed to.
  beside_it = log_then.series
    .filter(other => share_a_booking(series, other.value))
    .map(other => names.renames.absent_series_now(other.value, renames_seen))
  match restored(names.renames.absent_series_now(series, renames_seen), Logbook(beside_it), @log) {
    some(respelled) => store([respelled])
    none => toasts.show("Another series has been logged in its place.", kind: :warning)
  }
}

pub fn remove_sample() {
  for id in copy @sample_ids { @stored.remove(id) }
}
