// The languages that the commentators can be given their sentences in.
import json { Json }
import ../rules/fact { Fact }
import ../rules/outing { Outing }
import ./english
import ./korean
import ./sentence { Line, names_exactly }

pub table Language | label: Str | code: Literal {
  english          | "English"  | "en"
  korean           | "Korean"   | "ko"
}

pub Language is Json

pub fn Language.line(self, fact: Fact) -> Line {
  claim names_exactly(result.phrases, fact.scope)

  if self == :english { english.line(fact) } else { korean.line(fact) }
}

// One supporting result, on one line.
pub fn Language.cite(self, outing: Outing) -> Text {
  if self == :english { english.cite(outing) } else { korean.cite(outing) }
}

pub fn Language.and_earlier(self, count: Int) -> Text {
  if self == :english { "and {count} earlier" } else { "외 {count}건" }
}

pub fn Language.and_more(self, count: Int) -> Text {
  if self == :english { "and {count} more" } else { "외 {count}건" }
}
