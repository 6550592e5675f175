// The coming match, and the facts that were found for it.
import storage
import ../rules/ranking { rank }
import ../rules/search { search }
import ../rules/series { Side }
import ../rules/setup { Setup }
import ./on_air
import ./results

live setup = storage.slot("setup", Setup {})

pub live matchup = @setup.value.matchup(results.log)

live found = if @matchup is some(matchup) { search(results.log, matchup) } else { [] }
pub live facts = rank(@found, results.outings, on_air.airings)

pub fn pick_team(side: Side, team: Str) {
  shown = copy (@matchup else return)
  @setup.change(it => it.pick(shown, side, team))
}
