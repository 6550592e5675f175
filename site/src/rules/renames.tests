// Generated leagues are renamed, and compared with the same league as it was, and as it would be if
// it had always had the new name.
import ./airing { Story }
import ./cues { sheet_name, still_offered, up_to_date }
import ./fixtures { all_series, date }
import ./former_names { FormerNames }
import ./logbook { Logbook }
import ./outing { all_outings }
import ./proposal { Request, propose }
import ./ranking { Ranked, rank }
import ./search { search }
import ./series { BestOf }
import ./ties { rewordings }

// Teammates often play together, and arenas and rivals overlap, so that there are many ties.
type Pairing = owls_foxes | foxes_owls | owls_elk | elk_foxes

data Fixture {
  pairing: Pairing,
  is_upset: Bool,
  is_on_reef: Bool,
  has_sub: Bool,
  has_transfer: Bool,
  repeats: Repeats,
}

type Repeats = Int where 1 <= it <= 6
type Season = List<Fixture> where it.size <= 5

fn lines_for(season: [Fixture]) -> List<Text> {
  season.flat_map(fixture => {
    (teams, blue, red) = match fixture.pairing {
      :owls_foxes => ("Owls Foxes", "Ivy", "Bo,Kit")
      :foxes_owls => ("Foxes Owls", "Bo,Kit", "Ivy")
      :owls_elk => ("Owls Elk", "Ivy", "Cy")
      :elk_foxes => ("Elk Foxes", "Cy", "Bo,Kit")
    }

    lineups = if fixture.has_transfer { "{blue}/{red},Max" } else { "{blue},Max/{red}" }
    played = if fixture.has_sub { lineups.replace("Ivy", "Sub") } else { lineups }
    game = "{if fixture.is_upset { "L" } else { "W" }}@{if fixture.is_on_reef { "Reef" } else { "Dune" }}:{played}"
    List.filled(fixture.repeats, "{teams} bo3 {game} {game}")
  })
}

fn league_of(lines: [Text]) -> List<Series> { all_series(lines.map(line => line[..])) }

table Renamed | kind: NameKind | spelling: Str {
  owls        | :team          | "Owls"
  foxes       | :team          | "Foxes"
  ivy         | :player        | "Ivy"
  max         | :player        | "Max"
  bo          | :player        | "Bo"
  kit         | :player        | "Kit"
  dune        | :arena         | "Dune"
}

data Desk { facts: List<Ranked>, cues: List<Ranked> }

// What the page's state works out from what's saved.
fn desk_for(
  league: [Series],
  setup: Setup,
  airings: [Airing],
  sheets: CueSheets,
  renames: Renames,
) -> Desk {
  log = Logbook(league.map(series => renames.series_now(series)))
  matchup = renames.setup_now(setup).matchup(log) else panic("the log isn't empty")
  (found, outings) = (search(log, matchup), all_outings(log))
  aired = airings.map(airing => renames.airing_now(airing))
  chosen: List<Story> = renames.sheets_now(sheets).by_teams.get(sheet_name(matchup)) else []
  reworded = rewordings(chosen + aired.map(it => it.story), found, matchup, outings, renames)
  facts = rank(found, outings, aired, rewordings: reworded)
  stories = up_to_date(chosen.map(story => reworded.get(story) else story), facts)
  Desk { facts, cues: still_offered(stories, facts) }
}

// Apart from its wording, a fact is its games, or for a first, the airings that used it.
fn gist(ranked: Ranked) -> Text {
  "{ranked.fact.games().map(id => "{id.series}.{id.position}").join(" ")}/{ranked.uses.map(it => it.id).join(" ")}"
}

test "a rename that joins no histories changes no count, makes no used fact fresh and loses no cue" (
  season: Season,
  later: Fixture?,
  name: Renamed,
  goes_first: Bool,
  best_of: BestOf,
) {
  set_time_limit(120s)
  opening: List<Text> = ["Owls Foxes bo1 W@Dune:Ivy,Max/Bo,Kit"]
  (setup, as_it_was) = (Setup { blue: "Owls", red: "Foxes", best_of }, Renames([]))
  said = desk_for(league_of(opening + lines_for(season)), setup, [], CueSheets {}, as_it_was).facts
  airings = List.filled_by(
    said.size,
    at => Airing("a{at}", date("2027-01-01").start_of_day(), "", said[at].fact),
  )
  sheets = CueSheets {
    by_teams: Map.of([("Foxes", "Owls")], it => (it, said.map(ranked => ranked.story))),
  }

  // Another result may then lengthen some of those streaks, and break others.
  lines = opening
    + lines_for(season)
    + if later is some(fixture) { lines_for([Fixture { ..fixture, repeats: 1 }]) } else { [] }
  (league, typed) = (league_of(lines), if goes_first { "Aaa" } else { "Zzz" })
  request = Request { kind: name.kind, picked: name.spelling, typed }
  renames = Renames([propose(request, Logbook(league), Set(), FormerNames([]), [], "r", 1).rename])
  always = league_of(lines.map(line => line.replace(name.spelling, typed)))
  expect league.map(series => renames.series_now(series)) == always

  (before, after) = (
    desk_for(league, setup, airings, sheets, as_it_was),
    desk_for(league, setup, airings, sheets, renames),
  )
  expect after.facts.map(it => gist(it)).sorted() == before.facts.map(it => gist(it)).sorted()

  // A cue that had lost a tie may now win it, and so come back.
  kept = before.cues.map(it => gist(it))
  expect after.cues.map(it => gist(it)).filter(it => kept.has(it)) == kept
  for was in before.facts.filter(it => not it.earlier_uses.is_empty()) {
    now = after.facts.first_where(it => it.fact.games() == was.fact.games())
      else panic("it's offered")
    expect was.earlier_uses.all(airing => now.earlier_uses.any(it => it.id == airing.id))
  }
}
