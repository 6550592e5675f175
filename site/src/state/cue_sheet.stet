// The cue sheet for the coming match, which is kept in the browser.
import storage
import extra/sortable { Move }
import ../rules/airing { Story }
import ../rules/cues { CueSheets, sheet_name, still_offered, up_to_date }
import ./desk
import ./names
import ./results

const quick_pick_size = 5

live stored = storage.slot("cue-sheets", CueSheets {})
pub live sheets = names.renames.sheets_now(@stored.value)
live name = desk.matchup.map(matchup => sheet_name(matchup))

live stories: List<Story> = if @name is some(name) {
  chosen = @sheets.by_teams.get(name) else []
  rewordings = desk.rewordings(chosen)
  up_to_date(chosen.map(story => rewordings.get(story) else story), desk.facts)
} else {
  []
}

pub live cues = still_offered(@stories, desk.facts)

// How many of the chosen facts have since been broken, or are no longer searched for.
pub live lapsed_count = @stories.size - @cues.size

// An earlier version saved a sheet without keeping its teams on the desk.
task keep_cued_match {
  run while not results.is_loading

  if @name is some(name) and @sheets.by_teams.has(name) { desk.keep_teams() }
}

pub fn saved() -> CueSheets {
  @stored.read_again()
  @stored.value
}

pub fn has(story: Story) -> Bool { @stories.has(story) }

// Every change starts from the saved sheet, since a tab that was frozen has missed other tabs'
// cues.
fn rework(changed: fn([Story]) -> List<Story>) {
  teams = copy (@name else return)
  @stored.read_again()
  kept = changed(@stories)
  renames = copy names.renames
  @stored.change(it => {
    it = renames.sheets_now(it)
    if kept.is_empty() { _ = it.by_teams.swap_remove(teams) } else { it.by_teams[teams] = kept }
  })
}

pub fn add(added: [Story]) {
  rework(saved => saved + added.filter(story => not saved.has(story)))
  desk.keep_teams()
}

pub fn take_off(story: Story) { rework(saved => saved.filter(other => other != story)) }

pub fn move(change: Move<Story>) {
  rework(saved => {
    var moved: List<Story> = saved
    change.apply(edit moved, story => story)
    moved
  })
}

pub fn start_with_the_best() {
  fresh = desk.facts.filter(ranked => not ranked.is_used()).map(ranked => ranked.story)
  drop_lapsed()
  add(fresh[..min(fresh.size, quick_pick_size)])
}

pub fn drop_lapsed() {
  rework(saved => still_offered(saved, desk.facts).map(cue => cue.story))
}
