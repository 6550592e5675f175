// A sentence is kept in phrases, so that the page can mark its conditions and a claim can count
// them.
import ../rules/scope { Condition, Scope }

pub type Role = plain | subject | count | condition(Condition)
pub data Phrase { text: Text, role: Role = :plain }

// What a commentator is given: the fact itself, and a sentence or two to follow it with.
pub data Line { phrases: List<Phrase>, follow_up: Text }

pub fn Line.sentence(self) -> Text { "{@phrases.map(phrase => phrase.text).join(" ")}." }

// The phrases name each of the scope's conditions, and no other.
pub spec fn names_exactly(phrases: [Phrase], scope: Scope) -> Bool {
  every condition: Condition {
    scope.conditions.has(condition) == phrases.any(phrase => phrase.role == :condition(condition))
  }
}

// A phrase for each of the scope's conditions that `belongs` here.
pub fn condition_phrases(
  scope: Scope,
  belongs: fn(Condition) -> Bool,
  spell: fn(Condition) -> Text,
) -> List<Phrase> {
  scope.conditions
    .filter(condition => belongs(condition))
    .map(condition => Phrase { text: spell(condition), role: :condition(condition) })
}
