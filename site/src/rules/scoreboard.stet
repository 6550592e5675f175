// The figures on the scoreboard.
import ./outing { Outing, Unit }
import ./scope { Scope }

pub fn wins_against(outings: [Outing], team: Str, opponent: Str, unit: Unit) -> Int {
  scope = Scope { subject: :team(team), unit, conditions: [:against(opponent)] }
  outings.count(outing => scope.covers(outing) and outing.is_won())
}

// The team's last five finished series, oldest first.
pub fn recent_series(outings: [Outing], team: Str) -> List<Outing> {
  history = Scope { subject: :team(team), unit: :series }.history(outings)
  history[max(0, history.size - 5)..]
}
