// The coming match, and the facts that were found for it.
import storage
import ../rules/airing { Story }
import ../rules/matchup { Matchup }
import ../rules/ranking { rank }
import ../rules/search { search }
import ../rules/series { BestOf, Side }
import ../rules/setup { Setup }
import ../rules/sweep { may_be_under_way }
import ../rules/ties
import ./names
import ./on_air
import ./results

live stored = storage.slot("setup", Setup {})

pub live setup = names.renames.setup_now(@stored.value)
pub live matchup = @setup.matchup(results.log)
pub live has_own_picks = @setup.has_own_picks()

// The match, unless some of its games may be in the log already.
pub live unplayed: Matchup? = if @matchup is some(matchup)
    and not may_be_under_way(matchup, results.log) {
  matchup
} else {
  none
}

live found = if @matchup is some(matchup) { search(results.log, matchup) } else { [] }
live aired = on_air.airings.map(airing => airing.story)
pub live facts = rank(@found, results.outings, on_air.airings, rewordings: rewordings(@aired))

pub fn rewordings(stories: [Story]) -> Map<Story, Story> {
  shown = @matchup else return Map()
  ties.rewordings(stories, @found, shown, results.outings, names.renames)
}

pub fn saved() -> Setup {
  @stored.read_again()
  @stored.value
}

// Picking what's already picked saves nothing new, and so doesn't stand in the way of Undo.
fn change(make_change: pure fn(edit Setup)) {
  renames = copy names.renames
  @stored.change(it => {
    before = renames.setup_now(it)
    var after = before
    make_change(edit after)
    if after != before { it = after }
  })
}

// Whatever she prepares is for the teams that are on the desk, so no later result may move them.
fn prepare(make_change: pure fn(edit Setup)) {
  log = copy results.log
  change(it => {
    it.keep_teams(log)
    make_change(edit it)
  })
}

pub fn keep_teams() {
  prepare(_ => {})
}

pub fn pick_team(side: Side, team: Str) {
  shown = copy (@matchup else return)
  change(it => it.pick(shown, side, team))
}

pub fn swap_sides() { prepare(it => it.swap_sides()) }

pub fn set_best_of(best_of: BestOf) { prepare(it => it.best_of = best_of) }

pub fn set_lineup(team: Str, players: [Text]) { prepare(it => it.set_lineup(team, players)) }

pub fn set_arenas(arenas: [Text]) { prepare(it => it.arenas = some(copy arenas)) }

pub fn clear_own_picks() { change(it => it.clear_own_picks()) }

pub fn drop_unlogged_picks() {
  log = copy results.log
  change(it => it.narrow_to(log))
}
