// Results drawn as a row of small squares.
import ../rules/milestone { Milestone }
import ../rules/outing { Outing }
import ../rules/streak { Streak }
import ../wording/english

// A longer streak is drawn by its latest results.
const most_pips = 14

pub view Pip(outing: Outing, is_outside: Bool = false) {
  <span
    class="pip"
    class.won={outing.is_won()}
    class.whole={outing.part is :whole}
    class.outside={is_outside}
    data-tip="{english.date(outing.series.day)} against {outing.opponent()}"
  >
    if outing.is_won() { "W" } else { "L" }
  </span>
}

// The result that came before the streak, the streak, and a place for the next result.
pub view StreakPips(streak: Streak) {
  left_out = max(0, streak.outings.size - most_pips)

  <span class="pips" aria-hidden="true">
    if streak.before is some(outing) { <Pip outing={outing} is_outside={true}/> }
    if left_out > 0 { <small>"+{left_out}"</small> }
    for at, outing in streak.outings[left_out..] key at { <Pip outing={outing}/> }
    <span class="pip next" class.whole={streak.outings[0].part is :whole}>"?"</span>
  </span>
}

// The last few steps up to a round number, which go back at least to where the count stands.
pub view MilestonePips(milestone: Milestone) {
  first = min(milestone.target - 4, milestone.outings.size)

  <span class="pips" aria-hidden="true">
    for count in first..=milestone.target {
      <span class="pip step" class.next={count > milestone.outings.size}>{count}</span>
    }
  </span>
}
