import ./airing { Airing }
import ./fixtures { date, owls_and_foxes, series_on }
import ./logbook { Logbook }
import ./outing { all_outings }
import ./ranking { rank }
import ./search { search }
import ./series { Series }

// A series of the Owls', the day that it was first logged under, and the day after a correction.
data Logged { is_won: Bool, is_on_reef: Bool, day: u8?, corrected_day: u8? }

fn series_for(id: Int, logged: Logged, day: u8) -> Series {
  game = "{if logged.is_won { "W" } else { "L" }}{if logged.is_on_reef { "@Reef" } else { "" }}"
  Series { ..series_on(Int(day) + 1, "Owls Foxes bo3 {game}:Ann/Bo {game}:Ann/Bo"), id: "s{id}" }
}

fn streaks(league: [Series], airings: [Airing]) -> List<Ranked> {
  log = Logbook(league)
  rank(search(log, owls_and_foxes(log)), all_outings(log), airings)
    .filter(it => it.fact.finding is :streak(_, _))
}

test "a streak keeps its cue and its airings for as long as it counts the same games or more" (
  season: List<Logged>,
) {
  var before = List<Series>(), after = List<Series>()
  for id, logged in season[..min(season.size, 10)] {
    if logged.day is some(day) { before.push(series_for(id, logged, day)) }
    after.push(series_for(id, logged, logged.corrected_day else logged.day else 0))
  }

  for said in streaks(before, []) {
    games = said.fact.games()
    offered = streaks(after, [Airing("a", date("2027-01-01").start_of_day(), "", said.fact)])
    cued = still_offered(up_to_date([said.story], offered), offered).map(cue => cue.story)
    for now in offered {
      shared = now.fact.games().count(id => games.has(id))
      signs = (now.uses.size + now.earlier_uses.size, cued.has(now.story))
      if shared == 0 { expect signs == (0, false) }
      if shared == games.size and now.fact.scope == said.fact.scope { expect signs == (1, true) }
    }
  }
}
