// The results log, which is kept in the browser. Other files change it only through the functions
// here.
import storage
import ../rules/logbook { Logbook }
import ../rules/outing { all_outings }
import ../rules/sample { sample_league }
import ../rules/series { Series }

live stored = storage.records<Series>("series")
live has_visited = storage.slot("has-visited", false)

pub live is_loading = @stored.is_loading
pub live log = Logbook(@stored.all.values())
pub live outings = all_outings(@log)
pub live teams = @log.teams()
pub live arenas = @log.arenas()
pub live players = @log.players()

task welcome {
  run while not @stored.is_loading

  if @has_visited.value { return }
  if @stored.all.is_empty() { save(sample_league()) }
  @has_visited.set(true)
}

pub fn save(all: [Series]) {
  for series in all { @stored.set(series.id, series) }
}
