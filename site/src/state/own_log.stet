// Start my own log: clearing away the sample league, and whatever was only about it.
import ../rules/former_names { FormerName }
import ../rules/made_up { is_made_up }
import ./desk
import ./names
import ./on_air
import ./results

// The order matters, since the log is read both with the sample in it and without.
pub fn start() {
  // Only the sample's series show which names are its own, so these are read while it's there.
  made_up_names = names.former.all().filter(name => is_the_samples(name))
  known = teams_and_players()

  results.remove_sample()

  // The log now has just her own series, and the picks and the airings are cut down to fit it.
  names.forget(made_up_names)
  desk.drop_unlogged_picks()
  left = teams_and_players()
  on_air.forget_about(known.filter(name => not left.has(name)))
}

// Either it was made up itself, or its bearer will have no results without the sample.
fn is_the_samples(name: FormerName) -> Bool {
  name.was_made_up or is_made_up(name.kind, name.current, results.log, results.sample_ids)
}

// These are all that an airing can be about.
fn teams_and_players() -> List<Text> { results.teams + results.players }
