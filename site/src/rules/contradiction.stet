// A streak that aired is contradicted for as long as a corrected result goes against it. It's then
// as if it hadn't been said.
import ./airing { Airing }
import ./outing { GameId, Outing }

pub spec fn stands(airing: Airing, outings: [Outing]) -> Bool {
  opaque

  every id in airing.games {
    every outing in outings { not contradicts(outing, airing, id) }
  }
}

// The streak's conditions make no difference, since the correction may have changed those too.
fn contradicts(outing: Outing, airing: Airing, id: GameId) -> Bool {
  outing.series.id == id.series
    and outing.part == (if airing.story.scope.unit == :games { :game(id.position) } else { :whole })
    and airing.story.is_winning == not outing.is_won()
    and airing.story.scope.subject.has_result(outing)
}

pub fn uncontradicted(airings: [Airing], outings: [Outing]) -> List<Airing> {
  claim result == airings.filter(airing => stands(airing, outings))

  by_series = grouped(outings)
  airings.filter(airing => not airing.games.any(id => {
    by_series.get(id.series) is some(group) and group.any(outing => contradicts(outing, airing, id))
  }))
}

fn grouped(outings: [Outing]) -> Map<Text, List<Outing>> {
  claim every outing in outings {
    result.get(outing.series.id) is some(group) and group.has(outing)
  }

  claim every _, group in result {
    every outing in group { outings.has(outing) }
  }

  var by_series = Map<Text, List<Outing>>()
  for at, outing in outings {
    invariant every done in outings[..at] {
      by_series.get(done.series.id) is some(group) and group.has(done)
    }

    invariant every _, group in by_series {
      every kept in group { outings.has(kept) }
    }

    by_series.get_or_insert(outing.series.id, []).push(outing)
  }

  by_series
}
