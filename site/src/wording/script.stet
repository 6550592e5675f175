// The cue sheet as the commentators read it.
import ../rules/doubts { Doubt }
import ../rules/fact { Fact }
import ../rules/matchup { Matchup }
import ./language { Language }
import ./warning

// A milestone may count hundreds of games, of which the latest are enough to check it by.
const milestone_rows = 5

// A line for each supporting result, newest first.
pub fn support_lines(fact: Fact, language: Language) -> List<Text> {
  all = fact.support()
  left_out = if fact.finding is :milestone(_) { max(0, all.size - milestone_rows) } else { 0 }
  var lines = all[left_out..].map(outing => language.cite(outing)).reversed()
  if left_out > 0 { lines.push(language.and_earlier(left_out)) }
  lines
}

pub fn plain_text(
  title: Str,
  doubts: [Doubt],
  facts: [Fact],
  unplayed: Matchup?,
  language: Language,
) -> Text {
  var text = "{title}\n"
  for doubt in doubts {
    text.add("\n{warning.caution(language)} {warning.problem(doubt, language)}\n")
    for detail in warning.details(doubt, language) { text.add("   - {detail}\n") }
  }

  for at, fact in facts {
    line = language.line(fact, unplayed)
    text.add("\n{at + 1}. {line.sentence()} {line.follow_up}\n")
    for support in support_lines(fact, language) { text.add("   - {support}\n") }
  }

  text
}
