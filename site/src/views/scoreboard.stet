// The two teams, their recent form, and how they've done against each other.
import icons { Icon }
import ../rules/matchup { Matchup }
import ../rules/outing { Unit }
import ../rules/scoreboard { recent_series, wins_against }
import ../rules/series { Side }
import ../state/desk
import ../state/results
import ./pips { Pip }

pub view Scoreboard(matchup: Matchup) {
  (blue, red) = (matchup.blue.team, matchup.red.team)

  <div class="scoreboard dark">
    <Corner side={:blue} team={blue} opponent={red}/>
    <div class="middle">
      <dl class="head-to-head" aria-label="Head to head">
        for unit in [Unit.series, :games] {
          <div data-unit={unit.name}>
            <dt>"{unit.name} head to head"</dt>
            <dd>
              "{wins_against(results.outings, blue, red, unit)} : {wins_against(results.outings, red, blue, unit)}"
            </dd>
          </div>
        }
      </dl>
      <button class="ghost small" on.click={desk.swap_sides()}>
        <Icon name={icons.arrow_left_right}/>"Swap sides"
      </button>
    </div>
    <Corner side={:red} team={red} opponent={blue}/>
  </div>
}

view Corner(side: Side, team: Text, opponent: Text) {
  live recent = recent_series(results.outings, team)

  <div class="corner" data-side={side.name}>
    <select
      aria-label={if side == :blue { "Blue team" } else { "Red team" }}
      value={team}
      on.change={desk.pick_team(side, value)}
    >
      // A closed box picks each team that the keys pass, so they have to skip the other side's.
      for name in results.teams {
        <option value={name} disabled={name == opponent}>{name}</option>
      }
    </select>
    <div class="form">
      <span class="pips">
        for at, outing in @recent key at { <Pip outing={outing}/> }
      </span>
      <small>
        if @recent.is_empty() { "No finished series" } else { "Latest series" }
      </small>
    </div>
  </div>
}
