// Two series that someone begins at the same moment. They have no order, so nor has a streak that
// runs through them. The form refuses this of a team, but two tabs that save at once get past it.
import ./series { Series, Side }

pub data Clash { first: Frozen<Series>, second: Frozen<Series> }

pub spec fn do_clash(a: Series, b: Series) -> Bool {
  a.start() == b.start() and any side: Side {
    b.has_team(a.team(side)) or any game in a.games {
      any player in game.players(side) { b.has_player(player) }
    }
  }
}

// A team that's in both series, or else a player who is.
pub fn name_in_both(a: Series, b: Series) -> Text? {
  claim if a.start() == b.start() { (result is not none) == do_clash(a, b) }
  claim if result is some(name) {
    (a.has_team(name) and b.has_team(name))
      or (a.mentions(:player, name) and b.mentions(:player, name))
  }

  if b.has_team(a.blue) { return a.blue }
  if b.has_team(a.red) { return a.red }
  for game in a.games {
    for side in Side.all {
      if game.players(side).first_where(player => b.has_player(player)) is some(name) {
        return name
      }
    }
  }

  none
}

pub spec fn is_by_start(series: [Frozen<Series>]) -> Bool {
  every later in 0..series.size {
    every earlier in 0..later { series[earlier].start() <= series[later].start() }
  }
}

pub spec fn lists_the_clashes(clashes: [Clash], series: [Frozen<Series>]) -> Bool {
  are_real(clashes, series) and misses_none(clashes, series)
}

spec fn are_real(clashes: [Clash], series: [Frozen<Series>]) -> Bool {
  every clash in clashes {
    series.has(clash.first)
      and series.has(clash.second)
      and clash.first.id != clash.second.id
      and do_clash(clash.first.value, clash.second.value)
  }
}

spec fn misses_none(clashes: [Clash], series: [Frozen<Series>]) -> Bool {
  every later in 0..series.size {
    every earlier in 0..later {
      if do_clash(series[earlier].value, series[later].value) {
        clashes.has(Clash { first: series[earlier], second: series[later] })
      }
    }
  }
}

pub fn clashes_among(series: [Frozen<Series>]) -> List<Clash> {
  proved require is_by_start(series) and series.all_distinct(one => one.id)
  claim lists_the_clashes(result, series)

  var clashes = List<Clash>()
  for later, second in series {
    for earlier in reverse 0..later {
      invariant are_real(clashes, series) and misses_none(clashes, series[..later])
      invariant every at in earlier..later {
        if do_clash(series[at].value, second.value) {
          clashes.has(Clash { first: series[at], second })
        }
      }

      first = series[earlier]
      if first.start() < second.start() { break }
      if name_in_both(first.value, second.value) is not none {
        clashes.push(Clash { first, second })
      }
    }
  }

  clashes
}
