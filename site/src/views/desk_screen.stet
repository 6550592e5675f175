// The match desk, where the researcher picks two teams and reads what there is to say.
import ../app { Layout }
import ../state/desk
import ./cue_panel { CuePanel }
import ./fact_list { FactList }
import ./match_settings { MatchSettings }
import ./notices { EmptyLog }
import ./scoreboard { Scoreboard }

view DeskScreen() at "/" in Layout {
  <title>"Match desk · Streaks for the Broadcast"</title>
  <h1 class="sr-only">"Match desk"</h1>
  if desk.matchup is some(matchup) {
    <Scoreboard matchup={matchup}/>
    <div class="desk">
      <FactList key={(matchup.blue.team, matchup.red.team)}/>
      <aside><CuePanel/><MatchSettings matchup={matchup}/></aside>
    </div>
  } else {
    <EmptyLog/>
  }
}
