// Round numbers of wins or appearances that could be reached in the coming match.
import ./outing { Outing }

pub type Tally = wins | appearances

// `outings` are those that count so far, and `target` is the round number ahead.
pub data Milestone { tally: Tally, target: Int, outings: List<Outing> }

pub fn Milestone.to_go(self) -> Int { @target - @outings.size }

pub spec fn Milestone.is_ahead_in(self, history: [Outing]) -> Bool {
  @outings.size < @target and match @tally {
    :wins => @outings == history.filter(outing => outing.is_won())
    :appearances => @outings == history
  }
}

// The round numbers are 25, and every multiple of 50.
pub spec fn is_round(number: Int) -> Bool { number == 25 or number % 50 == 0 }

// No two round numbers are nearer than 25, so a shorter reach has only one.
pub spec fn Milestone.is_within(self, reach: Int) -> Bool {
  is_round(@target) and @target - @outings.size <= reach < 25
}

fn next_round_number(count: Size) -> Int {
  if count < 25 { 25 } else { (count / 50 + 1) * 50 }
}

// The milestone of this kind that's at most `reach` away, if there is one.
pub fn near_milestone(history: [Outing], tally: Tally, reach: Int) -> Milestone? {
  claim if result is some(milestone) {
    milestone.is_ahead_in(history) and is_round(milestone.target) and milestone.to_go() <= reach
  }

  claim every due: Milestone {
    if due.tally == tally and due.is_ahead_in(history) and due.is_within(reach) { result == due }
  }

  outings: List<Outing> = match tally {
    :wins => history.filter(outing => outing.is_won())
    :appearances => history
  }

  milestone = Milestone { tally, target: next_round_number(outings.size), outings }
  if milestone.to_go() <= reach { milestone } else { none }
}

expect [0, 24, 25, 49, 50, 199].map(count => next_round_number(count)) == [25, 25, 50, 50, 100, 200]
