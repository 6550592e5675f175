// The languages that the commentators can be given their sentences in.
import json { Json }
import ../rules/fact { Fact }
import ../rules/matchup { Matchup }
import ../rules/outing { Outing }
import ../rules/sweep { Sweep, sweep_of }
import ./english
import ./korean
import ./sentence { Line, names_exactly }

pub table Language | label: Str | code: Literal {
  english          | "English"  | "en"
  korean           | "Korean"   | "ko"
}

pub Language is Json

// `unplayed` is the match that the fact was found for, unless that may be under way.
pub fn Language.line(self, fact: Fact, unplayed: Matchup?) -> Line {
  claim names_exactly(result.phrases, fact.scope)

  var line = if self == :english { english.line(fact) } else { korean.line(fact) }
  if unplayed is some(matchup) and sweep_of(fact, matchup) is some(sweep) {
    line.follow_up.add(" {@about_sweep(sweep)}")
  }

  line
}

fn Language.about_sweep(self, sweep: Sweep) -> Text {
  if self == :english { english.about_sweep(sweep) } else { korean.about_sweep(sweep) }
}

// One supporting result, on one line.
pub fn Language.cite(self, outing: Outing) -> Text {
  if self == :english { english.cite(outing) } else { korean.cite(outing) }
}

pub fn Language.and_earlier(self, count: Int) -> Text {
  if self == :english { "and {count} earlier" } else { "외 {count}건" }
}

pub fn Language.and_more(self, count: Int) -> Text {
  if self == :english { "and {count} more" } else { "외 {count}건" }
}
