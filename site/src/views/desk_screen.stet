// The match desk, where the researcher picks two teams and reads what there is to say.
import ../app { Layout }
import ../state/desk
import ./fact_card { FactCard }
import ./scoreboard { Scoreboard }

const page_size = 12

view DeskScreen() at "/" in Layout {
  <title>"Match desk · Streaks for the Broadcast"</title>
  <h1 class="sr-only">"Match desk"</h1>
  if desk.matchup is some(matchup) {
    <Scoreboard matchup={matchup}/>
    <FactList key={(matchup.blue.team, matchup.red.team)}/>
  }
}

view FactList() {
  var limit = page_size
  live hidden = max(0, desk.facts.size - @limit)

  <section class="findings" aria-label="Facts">
    <ol class="facts">
      for ranked in desk.facts[..desk.facts.size - @hidden] key ranked.story {
        <FactCard ranked={ranked}/>
      }
    </ol>
    if @hidden > 0 {
      <button class="more" on.click={@limit += page_size}>"Show more ({@hidden} left)"</button>
    }
  </section>
}
