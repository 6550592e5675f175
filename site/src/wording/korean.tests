import ../rules/fact { facts_under }
import ../rules/fixtures { log_of }
import ../rules/outing { all_outings }
import ../rules/scope { Scope }

const owls = Subject.team("Owls")

fn said(
  lines: [Str],
  subject: Subject,
  unit: Unit,
  conditions: List<Condition> = [],
) -> List<Text> {
  (scope, outings) = (Scope { subject, unit, conditions }, all_outings(log_of(lines)))
  facts = facts_under(scope, scope.history(outings), outings, _ => 1)
  facts.map(fact => "{line(fact).sentence()} {line(fact).follow_up}")
}

test "a streak is told with its conditions, its unit and its direction" {
  lines = ["Owls Foxes bo1 L@Reef"] + List.filled(5, "Owls Foxes bo3 W@Reef:Ann,Al/Bo L W:Ann/Bo")
  expect said(lines, owls, :games, [:against("Foxes"), :on_arena("Reef")]) == [
    "Owls, Foxes 상대 Reef 맵 세트 5연승 중입니다. 같은 조건에서 마지막 패배는 2026년 1월 1일입니다.",
  ]
  expect said(lines, :player("Bo"), :games, [:in_decider, :facing("Ann")])
    == ["Bo 선수, Ann 선수 상대 최종 결정 세트 5연패 중입니다. 같은 조건에서 승리 기록은 없습니다."]
  expect said(lines, :player("Al"), :games, [:in_opener, :alongside("Ann")])
    == ["Al 선수, Ann 선수와 함께 뛴 첫 세트 5연승 중입니다. 같은 조건에서 패배 기록은 없습니다."]
  expect said(lines, owls, :series, [:best_of(:three), :after_winning_opener])
    == ["Owls, 3전 2선승제 1세트를 이긴 매치 5연승 중입니다. 같은 조건에서 패배 기록은 없습니다."]
  expect said(lines, :team("Foxes"), :series, [:after_losing_opener])
    == ["Foxes, 1세트를 내준 매치 5연패 중입니다. 같은 조건에서 승리 기록은 없습니다."]
}

test "a record is about to be equaled, about to be passed, or passed" {
  start = List.filled(5, "Owls Elk bo1 W") + ["Owls Elk bo1 L"]
  expect said(start + List.filled(4, "Owls Elk bo1 W"), owls, :games)
    == ["Owls, 세트 4연승 중입니다. 한 번 더 이기면 리그 최다 기록(Owls, 5연승)과 타이입니다."]
  expect said(start + List.filled(5, "Owls Elk bo1 W"), :team("Elk"), :series, [:against("Owls")])
    == [
      "Elk, Owls 상대 매치 5연패 중입니다. 한 번 더 지면 같은 조건 자체 최다 기록(5연패)을 넘어섭니다.",
    ]
  expect said(start + List.filled(6, "Owls Elk bo1 W"), owls, :series, [:best_of(:one)])
    == ["Owls, 단판 매치 6연승 중입니다. 종전 같은 조건 자체 최다 기록(5연승)을 이미 넘어섰습니다."]
}

test "milestones and firsts" {
  lines = List.filled(12, "Owls Elk bo3 W:Ann/Cy L:Ann/Cy W:Al/Cy")
  expect said(lines, owls, :games) == ["Owls, 세트 통산 25승까지 1승 남았습니다. 현재 24승입니다."]
  expect said(lines, :player("Ann"), :games)
    == ["Ann 선수, 세트 통산 25회 출전까지 1회 남았습니다. 현재 24회입니다."]

  scope = Scope { subject: owls, unit: :games, conditions: [:against("Foxes")] }
  expect line(Fact { scope, finding: :first }).sentence()
    == "Owls, Foxes 상대 세트 출전 기록이 아직 없습니다."
}
