// One fact in the ranked list.
import ../rules/kind { kind_of }
import ../rules/ranking { Ranked }
import ../wording/english
import ../wording/sentence { Line }
import ./pips { StreakPips }

pub view FactCard(ranked: Ranked) {
  live kind = kind_of(ranked.fact)
  live line = english.line(ranked.fact)

  <li class="fact" data-kind={@kind.name}>
    <div class="rarity"><b>{ranked.score}</b><small>"rarity"</small></div>
    <div class="body">
      <p class="tags">
        <span class="kind">{@kind.label}</span>
        <span class="unit">"Counts {ranked.fact.scope.unit.name}"</span>
      </p>
      <Sentence line={@line}/>
      match ranked.fact.finding {
        :streak(streak, _) => <StreakPips streak={streak}/>
        :milestone(milestone) => <progress
          aria-label="Progress to {milestone.target}"
          max={milestone.target}
          value={milestone.outings.size}
        ></progress>
        :first => {}
      }
    </div>
  </li>
}

pub view Sentence(line: Line) {
  <p class="sentence">
    for at, phrase in line.phrases key at {
      if at > 0 { " " }
      match phrase.role {
        :plain => "{phrase.text}"
        :subject => <b>{phrase.text}</b>
        :count => <strong>{phrase.text}</strong>
        :condition(_) => <mark>{phrase.text}</mark>
      }
    }
    "."
  </p>
  <p class="follow-up">{line.follow_up}</p>
}
