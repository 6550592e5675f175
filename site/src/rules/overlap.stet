// What a file has in common with the log, so that no series is counted twice.
import time
import ./entry { Entry, GameEntry, players_in }
import ./logbook { Logbook }
import ./series { Series }
import ./spellings { key_of }

// Each of these goes by a series' signature, and `new_times` by that without its time of day.
pub type Overlap {
  logged: Map<Entry, Frozen<Series>>,
  in_both: Set<Entry> = Set(),
  new_times: Map<Entry, time.TimeOfDay> = Map(),
}

pub fn Overlap.new(log: Logbook) -> Overlap {
  Overlap { logged: Map.of(log.series, series => (signature(as_exported(series.value)), series)) }
}

// Takes note of one of the file's series, and gives whether it's new to the log.
pub fn Overlap.note(edit self, entry: Entry) -> Bool {
  signed = signature(entry)
  if @logged.has(signed) {
    @in_both.add(signed)
    return false
  }

  if entry.starts_at is some(starts_at) { @new_times[untimed(signed)] = starts_at }
  true
}

// A logged series, and the same one at the time of day that the file gives it.
pub data Retimed { in_log: Series, in_file: Series }

// A new series that differs from a logged one only in its time may be that one, from before the
// time was corrected. It can't be if the file has both, so all of the file has to have been noted.
pub fn Overlap.first_retimed(self) -> Retimed? {
  for signed, series in @logged {
    if not @in_both.has(signed) and @new_times.get(untimed(signed)) is some(starts_at) {
      return Retimed { in_log: series.value, in_file: Series { ..series.value, starts_at } }
    }
  }

  none
}

// An older log may have several players as one name, and its own backup reads as having each.
fn as_exported(series: Series) -> Entry {
  var entry = Entry.of(series)
  for edit game in entry.games {
    game.blue_players = game.blue_players.flat_map(name => players_in(name))
    game.red_players = game.red_players.flat_map(name => players_in(name))
  }

  entry
}

// The entry without its id or its way of spelling, by which a series is known to be logged already.
fn signature(entry: Entry) -> Entry {
  games = entry.games.map(game => GameEntry {
    arena: key_of(game.arena),
    winner: game.winner,
    blue_players: lineup_keys(game.blue_players),
    red_players: lineup_keys(game.red_players),
  })

  Entry { ..entry, id: "", blue: key_of(entry.blue), red: key_of(entry.red), games }
}

// A player who's listed under two spellings is logged once, and a blank isn't logged.
fn lineup_keys(players: [Text]) -> List<Text> {
  keys = players.map(name => key_of(name))
  Set.of(keys.filter(it => not it.is_empty())).into_list().sorted()
}

fn untimed(entry: Entry) -> Entry { Entry { ..entry, starts_at: none } }
