import ./cues { still_offered, up_to_date }
import ./fact { Fact }
import ./fixtures { date, owls_and_foxes, series_on }
import ./logbook { Logbook }
import ./outing { all_outings }
import ./ranking { Ranked, rank }
import ./search { search }
import ./series { Series, Side }

// The games of a best-of-three, as the Owls saw them.
table Score  | games: Str {
  swept      | "WW"
  lost       | "LL"
  came_back  | "LWW"
  held_on    | "WLW"
  let_slip   | "WLL"
  unfinished | "W"
}

// One way to have logged a series. With `has_ann_moved`, she and her rival have changed teams.
data Version { score: Score, is_on_reef: Bool, are_sides_swapped: Bool, has_ann_moved: Bool }
data Logged { is_against_elk: Bool, first: Version, corrected: Version? }
type Season = List<Logged> where it.size <= 5

fn series_for(day: Int, logged: Logged, version: Version) -> Series {
  (opponent, rival) = if logged.is_against_elk { ("Elk", "Cy") } else { ("Foxes", "Bo") }
  swapped = version.are_sides_swapped
  var line = if swapped { "{opponent} Owls bo3" } else { "Owls {opponent} bo3" }
  for letter in version.score.games.chars {
    line.add(if (letter == 'W') != swapped { " W" } else { " L" })
    line.add(if version.is_on_reef { "@Reef" } else { "@Dune" })
    line.add(if version.has_ann_moved == swapped { ":Ann/{rival}" } else { ":{rival}/Ann" })
  }

  series_on(day, line)
}

fn offered_in(league: [Series], airings: [Airing]) -> List<Ranked> {
  log = Logbook(league)
  rank(search(log, owls_and_foxes(log)), all_outings(log), airings)
}

fn direction(fact: Fact) -> Bool? {
  if fact.finding is :streak(streak, _) { streak.is_winning } else { none }
}

// Reads the corrected results as a viewer would, with none of the page's own rules.
fn is_contradicted(said: Fact, league: [Series]) -> Bool {
  is_winning = direction(said) else return false
  name = "{said.scope.subject.name()}"
  for counted in said.support() {
    series = league.first_where(it => it.id == counted.series.id) else panic("none is deleted")
    for side in Side.all {
      if counted.part is :game(position) {
        game = series.games.get(position) else continue
        is_theirs = series.team(side) == name or game.players(side).has(name)
        if is_theirs and (game.winner == side) != is_winning { return true }
      } else if series.team(side) == name {
        beaten_by = if is_winning { side.other() } else { side }
        if series.games.count(game => game.winner == beaten_by) == 2 { return true }
      }
    }
  }

  false
}

test "after any correction, an airing counts unless it's contradicted, and no cue turns round" (
  season: Season,
  ending: Logged,
) {
  // The ending is repeated so that most seasons have streaks.
  var before = List<Series>(), after = List<Series>()
  for at, logged in season + List.filled(3, ending) {
    before.push(series_for(at + 1, logged, logged.first))
    after.push(series_for(at + 1, logged, logged.corrected else logged.first))
  }

  for said in offered_in(before, []).filter(it => it.fact.finding is not :first) {
    games = said.fact.games()
    offered = offered_in(after, [Airing("a", date("2027-01-01").start_of_day(), "", said.fact)])
    is_void = is_contradicted(said.fact, after)
    for now in offered {
      expect now.is_used() == (now.fact.games() == games and not is_void)
      if is_void { expect now.earlier_uses.is_empty() }
      expect now.score == now.reasons.sum(it => it.points()) - 25 * now.earlier_uses.size
    }

    for cue in still_offered(up_to_date([said.story], offered), offered) {
      expect direction(cue.fact) == direction(said.fact)
    }
  }
}
