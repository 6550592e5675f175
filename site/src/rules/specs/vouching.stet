// What the checker knows, and why each series that it accepts may join the log. It's a part of the
// checker, since it reads its private fields.
part of checker

// These series may join the log, and the checker knows enough of both to judge another.
pub spec fn Checker.vouches_for(self, added: [Series], log: Logbook) -> Bool {
  may_join(added, log)
    and @spellings.follows(log)
    and (every series in log.series { @has_booked(series.value) })
    and every series in added { @has_booked(series) and is_spelled_by(series, @spellings) }
}

spec fn Checker.has_booked(self, series: Series) -> Bool {
  @ids.has(series.id) and is_booked(series, @bookings)
}

spec fn is_booked(series: Series, bookings: Set<(Int, Text)>) -> Bool {
  bookings.has((series.start(), key_of(series.blue)))
    and bookings.has((series.start(), key_of(series.red)))
}

spec fn is_spelled_by(series: Series, spellings: Spellings) -> Bool {
  every kind: NameKind {
    every name: Text {
      if series.mentions(kind, name) { spellings.given(kind, name) == name }
    }
  }
}

spec fn is_game_spelled_by(game: Game, spellings: Spellings) -> Bool {
  spellings.arenas.given(game.arena) == game.arena
    and every player in game.blue_players + game.red_players {
      spellings.players.given(player) == player
    }
}

// The checker has taken in a series that was new to it, and has forgotten nothing.
pub spec fn Checker.has_taken(self, series: Series, before: Checker) -> Bool {
  @has_booked(series)
    and is_spelled_by(series, @spellings)
    and @spellings.keeps(before.spellings)
    and (every id in before.ids { id != series.id and @ids.has(id) })
    and (every booked in before.bookings { @bookings.has(booked) })
    and every side: Side {
      not before.bookings.has((series.start(), key_of(series.team(side))))
    }
}

pub proof fn vouches_for_one_more(
  before: Checker,
  after: Checker,
  series: Series,
  added: [Series],
  log: Logbook,
) {
  require before.vouches_for(added, log) and after.has_taken(series, before)
  claim after.vouches_for(added + [series], log)

  prove after.spellings.follows(log)
  prove every one in added { is_spelled_by(one, after.spellings) } by {
    stays_spelled(one, before.spellings, after.spellings)
  }

  one_speller_adds_none(added + [series], after.spellings, log)
  prove every one in added { can_stand_beside(series, one) }
  prove every one in log.series { can_stand_beside(series, one.value) }
}

proof fn stays_spelled(series: Series, before: Spellings, after: Spellings) {
  require is_spelled_by(series, before) and after.keeps(before)
  claim is_spelled_by(series, after)
}

proof fn one_speller_adds_none(added: [Series], spellings: Spellings, log: Logbook) {
  require spellings.follows(log) and every one in added { is_spelled_by(one, spellings) }
  claim adds_no_spelling(added, log)
}
