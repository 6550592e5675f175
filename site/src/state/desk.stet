// The coming match, and the facts that were found for it.
import storage
import ../rules/ranking { rank }
import ../rules/search { search }
import ../rules/series { BestOf, Side }
import ../rules/setup { Setup }
import ./on_air
import ./results

live setup = storage.slot("setup", Setup {})

pub live matchup = @setup.value.matchup(results.log)
pub live has_own_picks = @setup.value.has_own_picks()

live found = if @matchup is some(matchup) { search(results.log, matchup) } else { [] }
pub live facts = rank(@found, results.outings, on_air.airings)

pub fn pick_team(side: Side, team: Str) {
  shown = copy (@matchup else return)
  @setup.change(it => it.pick(shown, side, team))
}

pub fn set_best_of(best_of: BestOf) { @setup.change(it => it.best_of = best_of) }

pub fn set_lineup(team: Str, players: [Text]) { @setup.change(it => it.set_lineup(team, players)) }

pub fn set_arenas(arenas: [Text]) { @setup.change(it => it.arenas = some(copy arenas)) }

pub fn clear_own_picks() { @setup.change(it => it.clear_own_picks()) }
