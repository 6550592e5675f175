// Telling what's made up from what's her own, in a log that may have both.
import ./logbook { Logbook }
import ./renames { Renames }
import ./sample_league { club_names, id_prefix, sample_league }
import ./series { NameKind, Series, Side }

const sample_slots: List<Slot> = sample_league().map(series => slot_of(series))

data Slot { start: Int, blue: Text, red: Text, games: List<(Text, Side)> }

fn slot_of(series: Series) -> Slot {
  Slot {
    start: series.start(),
    blue: series.blue,
    red: series.red,
    games: series.games.map(game => (game.arena, game.winner)),
  }
}

// A series with a team of her own is hers, whatever it began as. A backup keeps no ids, so one that
// has been through a file is known by its teams and its time.
// It goes by the series as it was saved, so no later rename makes any difference.
pub fn is_sample(saved: Series, renames: Renames = Renames([])) -> Bool {
  if saved.id.starts_with(id_prefix) {
    clubs = club_names.flat_map(name => renames.names_borne(:team, name, saved.renames_seen))
    return clubs.has(saved.blue) and clubs.has(saved.red)
  }

  start = saved.start()
  slot = sample_slots.first_where(it => it.start == start) else return false
  (slot.blue == saved.blue and slot.red == saved.red) or is_renamed_copy(saved, slot, renames)
}

// She may have given the clubs real teams' names, and real teams may meet at the same time. So the
// games have to be the same too.
fn is_renamed_copy(saved: Series, slot: Slot, renames: Renames) -> Bool {
  seen = saved.renames_seen
  renames.names_borne(:team, slot.blue, seen).has(saved.blue)
    and renames.names_borne(:team, slot.red, seen).has(saved.red)
    and saved.games.size == slot.games.size
    and every at, game in saved.games {
      (arena, winner) = slot.games[at]
      game.winner == winner and renames.names_borne(:arena, arena, seen).has(game.arena)
    }
}

// Whether the sample league has this name, and none of her own series does.
pub fn is_made_up(kind: NameKind, name: Text, log: Logbook, sample_ids: Set<Text>) -> Bool {
  log.series.any(series => sample_ids.has(series.id) and series.has_name(kind, name))
    and log.series.all(series => sample_ids.has(series.id) or not series.has_name(kind, name))
}
