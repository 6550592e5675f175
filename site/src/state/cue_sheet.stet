// The cue sheet for the coming match, which is kept in the browser.
import storage
import extra/sortable { Move }
import ../rules/airing { Story }
import ../rules/cues { CueSheets, sheet_name, still_offered, up_to_date }
import ./desk

const quick_pick_size = 5

live sheets = storage.slot("cue-sheets", CueSheets {})
live name = desk.matchup.map(matchup => sheet_name(matchup))

live stories: List<Story> = if @name is some(name) {
  up_to_date(@sheets.value.by_teams.get(name) else [], desk.facts)
} else {
  []
}

pub live cues = still_offered(@stories, desk.facts)

// How many of the chosen facts have since been broken, or are no longer searched for.
pub live lapsed_count = @stories.size - @cues.size

pub fn has(story: Story) -> Bool { @stories.has(story) }

fn keep(stories: [Story]) {
  teams = copy (@name else return)
  @sheets.change(it => {
    if stories.is_empty() {
      _ = it.by_teams.swap_remove(teams)
    } else {
      it.by_teams[teams] = stories
    }
  })
}

pub fn toggle(story: Story) {
  keep(if has(story) { @stories.filter(other => other != story) } else { @stories + [story] })
}

pub fn move(change: Move<Story>) {
  var moved = copy @stories
  change.apply(edit moved, story => story)
  keep(moved)
}

pub fn start_with_the_best() {
  fresh = desk.facts.filter(ranked => not ranked.is_used()).map(ranked => ranked.story)
  keep(fresh[..min(fresh.size, quick_pick_size)])
}

pub fn drop_lapsed() { keep(@cues.map(cue => cue.story)) }
