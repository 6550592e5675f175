// The facts that have been chosen for the commentators, in the order that they'll be read. Only
// each one's story is kept. Its sentence always comes from the latest search, so a streak that has
// been broken can't linger on a sheet.
import json { Json }
import ./airing { Story, story_of }
import ./fact { Fact }
import ./matchup { Matchup }
import ./ranking { Ranked }
import ./rename { Rename }
import ./series { NameKind }

// Each pairing has its own sheet, so that a whole evening can be prepared at once.
pub data CueSheets { by_teams: Map<(Text, Text), List<Story>> = Map(), renames_seen: Int = 0 }
pub CueSheets is Json

pub fn sheet_name(matchup: Matchup) -> (Text, Text) {
  (first, second) = matchup.entrants()
  (first.team, second.team)
}

pub fn CueSheets.names_of(self, kind: NameKind) -> List<Text> {
  var names = List<Text>()
  for (first, second), stories in @by_teams {
    if kind == :team { names.extend([first, second]) }
    names.append(stories.flat_map(story => story.scope.names_of(kind)))
  }

  names
}

// If two sheets are now for one pairing, the kept name's cues come first. A team that has been
// merged with its opponent has no such match to prepare for.
pub fn CueSheets.renamed(self, rename: Rename) -> CueSheets {
  var by_teams = Map<(Text, Text), List<Story>>()
  for teams in @by_teams.keys().sorted_by(it => it.0 != rename.to and it.1 != rename.to) {
    (first, second) = (rename.follow(:team, teams.0), rename.follow(:team, teams.1))
    if first == second { continue }
    is_turned = second < first
    edit sheet =
      by_teams.get_or_insert(if is_turned { (second, first) } else { (first, second) }, [])
    for saved in @by_teams[teams] {
      story = (if is_turned { saved.turned_round() } else { saved }).renamed(rename)
      if not sheet.has(story) { sheet.push(story) }
    }
  }

  CueSheets { by_teams, renames_seen: rename.number }
}

// The stories as the latest search has them, each once. One that has lapsed stays as it was.
pub fn up_to_date(stories: [Story], offered: [Ranked]) -> List<Story> {
  Set.of(
    stories.map(story => offered.first_where(it => story.goes_on_in(it.fact))?.story else story)
  ).into_list()
}

pub fn still_offered(stories: [Story], offered: [Ranked]) -> List<Ranked> {
  claim every cue in result {
    stories.has(cue.story) and offered.any(it => it.fact == cue.fact)
  }

  claim every ranked in offered {
    if stories.has(ranked.story) {
      any cue in result { cue.story == ranked.story }
    }
  }

  stories.filter_map(story => copy offered.first_where(ranked => ranked.story == story))
}

// A cue for a winning streak never becomes a drought, nor the reverse.
pub proof fn cues_never_turn_round(chosen: Fact, offered: [Ranked]) {
  require every ranked in offered { ranked.story == story_of(ranked.fact) }
  claim every cue in still_offered(up_to_date([story_of(chosen)], offered), offered) {
    cue.fact.scope == chosen.scope and cue.fact.is_winning() == chosen.is_winning()
  }
}
