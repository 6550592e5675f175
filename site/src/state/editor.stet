// The series that's being logged or corrected.
import locale
import page
import time
import widgets/toasts
import ../rules/checker { Problem, checked }
import ../rules/drafting { add_game, in_progress, set_team }
import ../rules/entry { Entry, GameEntry }
import ../rules/matchup { Matchup }
import ../rules/series { Series, Side }
import ./names
import ./results

// The entry as it was when the form opened. This is none while the form is closed.
pub var opened: Entry? = none

// The logged series that the form was opened on, if it isn't a new one.
var original: Series? = none

pub fn today() -> time.Date { locale.local_date(Clock.now()) else time.date(Clock.now()) }

fn blank() -> Entry {
  Entry {
    id: page.uuid(),
    day: today(),
    starts_at: time.TimeOfDay.of(17, 0, 0),
    games: [GameEntry {}],
  }
}

fn open(entry: Entry) {
  @opened = entry
  @original = results.find(entry.id)
}

pub fn open_new() { open(blank()) }

pub fn open_for(matchup: Matchup) {
  if in_progress(results.log, matchup, today()) is some(series) {
    var resumed = Entry.of(series)
    add_game(edit resumed)
    return open(resumed)
  }

  var entry = Entry { ..blank(), best_of: matchup.best_of }
  for side in Side.all {
    set_team(edit entry, side, matchup.on(side).team, results.log)
  }

  open(entry)
}

pub fn open_existing(series: Series) { open(Entry.of(series)) }

pub fn close() { @opened = none }

pub fn save(typed: Entry) {
  (entry, former_names) = names.former.read_entry(typed)
  if results.find(entry.id) != @original { fail Problem.changed_elsewhere }

  // A series can't clash with itself, and may respell a name that no other series has.
  series = checked(entry, results.log.without(entry.id), today())

  // So the log that it was checked against is the one that it joins.
  prove series.id == entry.id
  results.save(series)
  close()
  toasts.show("Saved {series.blue} {series.score(:blue)} {series.red}.", kind: :success)
  names.announce(former_names)
}
