// The cue sheet as the commentators read it.
import ../rules/fact { Fact }
import ./english
import ./evidence { rows }

// A milestone may count hundreds of games, of which the latest are enough to check it by.
const milestone_rows = 5

// A line for each supporting result, newest first.
pub fn support_lines(fact: Fact) -> List<Text> {
  all = rows(fact.support()).reversed()
  shown = if fact.finding is :milestone(_) { min(all.size, milestone_rows) } else { all.size }
  var lines = all[..shown].map(row => {
    "{english.date(row.day)} · {row.result} vs {row.opponent} · {row.detail}"
  })

  if shown < all.size { lines.push("and {all.size - shown} earlier") }
  lines
}

pub fn plain_text(title: Str, facts: [Fact]) -> Text {
  var text = "{title}\n"
  for at, fact in facts {
    line = english.line(fact)
    text.add("\n{at + 1}. {line.sentence()} {line.follow_up}\n")
    for support in support_lines(fact) { text.add("   - {support}\n") }
  }

  text
}
