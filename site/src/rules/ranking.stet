// Puts the most unusual facts first, and sinks those that have been used on air.
import ./airing { Airing, Story, story_of }
import ./contradiction { stands, uncontradicted }
import ./fact { Fact }
import ./outing { Outing, ids_of }
import ./rarity { Form, Reason, form_in, reasons }
import ./scope { Scope }

// What a story loses for each time that it was told at an earlier count.
pub const retelling_cost = 25

pub data Ranked {
  fact: Fact,
  story: Story,
  reasons: List<Reason>,
  // The airings of the fact as it stands now.
  uses: List<Airing>,
  // The airings of the same story when its count was different.
  earlier_uses: List<Airing>,
  score: Int,
}

pub fn Ranked.is_used(self) -> Bool { not @uses.is_empty() }

pub spec fn was_used(fact: Fact, outings: [Outing], airings: [Airing]) -> Bool {
  airings
    .filter(airing => stands(airing, outings))
    .any(airing => airing.was_about(fact.scope, ids_of(fact.support())))
}

// `rewordings` has the story that's now offered for each one that a rename has had reworded.
pub fn rank(
  facts: [Fact],
  outings: [Outing],
  airings: [Airing],
  rewordings: Map<Story, Story> = Map(),
) -> List<Ranked> {
  // Ranking neither drops a fact nor adds one.
  claim is_permutation(result.map(ranked => ranked.fact), facts)
  claim every ranked in result { ranked.story == story_of(ranked.fact) }
  claim every ranked in result { ranked.is_used() == was_used(ranked.fact, outings, airings) }

  // "Mark unused" forgets these airings, which have to be all of the fact's own, and no other's.
  claim every ranked in result {
    ranked.uses == airings
      .filter(airing => stands(airing, outings))
      .filter(airing => airing.was_about(ranked.fact.scope, ids_of(ranked.fact.support())))
  }

  // Nor does a contradicted airing mark a fact as updated, which is what costs it points.
  claim every ranked in result {
    every airing in ranked.earlier_uses { stands(airing, outings) }
  }

  claim every lower in 0..result.size {
    every upper in 0..lower { may_be_above(result[upper], result[lower]) }
  }

  forms = forms_of(facts, outings)
  heard = uncontradicted(airings, outings)
  var all = facts.map(fact => rate(fact, forms[fact.scope.overall()], heard, rewordings))
  spec unsorted = all
  all.sort_by(ranked => (ranked.is_used(), -ranked.score))
  prove unsorted.map(ranked => ranked.fact) == facts
  all
}

// A used fact is below every unused one. Otherwise the higher score comes first.
spec fn may_be_above(upper: Ranked, lower: Ranked) -> Bool {
  if upper.is_used() == lower.is_used() { upper.score >= lower.score } else { lower.is_used() }
}

fn rate(fact: Fact, form: Form, airings: [Airing], rewordings: Map<Story, Story>) -> Ranked {
  claim result.fact == fact and result.story == story_of(fact)
  claim result.uses
    == airings.filter(airing => airing.was_about(fact.scope, ids_of(fact.support())))
  claim every airing in result.earlier_uses { airings.has(airing) }

  games = fact.games()
  uses = airings.filter(airing => airing.used(fact.scope, games))
  story = story_of(fact)
  reworded = rewordings.keys().filter(told => rewordings[told] == story)
  earlier_uses = airings.filter(airing => {
    (airing.story.goes_on_in(fact) or reworded.has(airing.story))
      and not airing.used(fact.scope, games)
  })

  why = reasons(fact, form)
  score = why.sum(reason => reason.points()) - retelling_cost * earlier_uses.size
  Ranked { fact, story, reasons: why, uses, earlier_uses, score }
}

fn forms_of(facts: [Fact], outings: [Outing]) -> Map<Scope, Form> {
  var forms = Map<Scope, Form>()
  for fact in facts {
    scope = fact.scope.overall()
    if not forms.has(scope) { forms[scope] = form_in(scope.history(outings)) }
  }

  forms
}
