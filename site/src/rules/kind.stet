// The headings that facts are filed under.
import ./fact { Fact }

pub table Kind | label: Str      | plural: Str {
  streak       | "Streak"        | "Streaks"
  drought      | "Drought"       | "Droughts"
  record       | "Record"        | "Records"
  milestone    | "Milestone"     | "Milestones"
  first        | "First meeting" | "Firsts"
}

pub fn kind_of(fact: Fact) -> Kind {
  match fact.finding {
    :streak(_, some(_)) => :record
    :streak(streak, none) => if streak.is_winning { :streak } else { :drought }
    :milestone(_) => :milestone
    :first => :first
  }
}
