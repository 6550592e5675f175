// What a rename may join, and the harm that it must never do.
import ../clashes { do_clash, name_in_both }
import ../logbook { Logbook }
import ../rename { Rename }
import ../series { Game, NameKind, Series, Side }

// It would make one name of these two.
pub spec fn are_joined(rename: Rename, kind: NameKind, a: Text, b: Text) -> Bool {
  a != b and rename.takes(kind, a) and rename.takes(kind, b)
}

pub spec fn plays_for(series: Series, side: Side, player: Text) -> Bool {
  any game in series.games { game.players(side).has(player) }
}

// It joins two teams that met here, or two players who were in one game or on opposing teams.
pub spec fn joins_within(rename: Rename, series: Series) -> Bool {
  are_joined(rename, :team, series.blue, series.red) or any a in rename.spellings {
    any b in rename.spellings {
      are_joined(rename, :player, a, b)
        and ((any game in series.games { game.mentions(:player, a) and game.mentions(:player, b) })
          or (plays_for(series, :blue, a) and plays_for(series, :red, b)))
    }
  }
}

// It joins two teams, or two players, that began these at the same moment.
pub spec fn joins_across(rename: Rename, first: Series, second: Series) -> Bool {
  rename.kind != :arena and first.start() == second.start() and any a in rename.spellings {
    any b in rename.spellings {
      a != b and first.mentions(rename.kind, a) and second.mentions(rename.kind, b)
    }
  }
}

pub spec fn is_clear(rename: Rename, all: [Frozen<Series>]) -> Bool {
  (every series in all { not joins_within(rename, series.value) }) and every later in 0..all.size {
    every earlier in 0..later {
      not joins_across(rename, all[earlier].value, all[later].value)
    }
  }
}

// No game is lost or moved, and none has another winner.
pub spec fn has_same_results(after: Series, before: Series) -> Bool {
  (after.id, after.day, after.starts_at, after.best_of)
      == (before.id, before.day, before.starts_at, before.best_of)
    and after.games.size == before.games.size
    and every at, game in after.games { game.winner == before.games[at].winner }
}

// Each name that it takes is now the new one, and every other is as it was.
pub spec fn is_renamed(after: Series, before: Series, rename: Rename) -> Bool {
  has_same_results(after, before)
    and (every side: Side {
      is_name_for(after.team(side), before.team(side), :team, rename)
    })
    and every at, game in after.games { is_game_for(game, before.games[at], rename) }
}

spec fn is_game_for(after: Game, before: Game, rename: Rename) -> Bool {
  is_name_for(after.arena, before.arena, :arena, rename) and every side: Side {
    after.players(side).size == before.players(side).size
      and every at, player in after.players(side) {
        is_name_for(player, before.players(side)[at], :player, rename)
      }
  }
}

spec fn is_name_for(after: Text, before: Text, kind: NameKind, rename: Rename) -> Bool {
  after == if kind == rename.kind and rename.spellings.has(before) { rename.to } else { before }
}

// Whatever `propose` accepts reaches every series of the log, and has no two clash that didn't.
pub proof fn renaming_makes_no_clash(rename: Rename, log: Logbook, earlier: Size, later: Size) {
  require is_clear(rename, log.series)
  require earlier < later < log.series.size

  spec (first, second) = (log.series[earlier].value, log.series[later].value)
  claim is_renamed(rename.applied_to(first), first, rename)
    and is_renamed(rename.applied_to(second), second, rename)
  claim if do_clash(rename.applied_to(first), rename.applied_to(second)) { do_clash(first, second) }

  clash_was_there(rename, first, second, rename.applied_to(first), rename.applied_to(second))
}

proof fn clash_was_there(rename: Rename, a: Series, b: Series, new_a: Series, new_b: Series) {
  require is_renamed(new_a, a, rename) and is_renamed(new_b, b, rename)
  require not joins_across(rename, a, b)
  claim if do_clash(new_a, new_b) { do_clash(a, b) }

  if a.start() != b.start() { return }
  clash_is_sharing(a, b)
  clash_is_sharing(new_a, new_b)
  shared_before(rename, :team, a, b, new_a, new_b)
  shared_before(rename, :player, a, b, new_a, new_b)
}

spec fn share_a_name(a: Series, b: Series, kind: NameKind) -> Bool {
  any name: Text { a.mentions(kind, name) and b.mentions(kind, name) }
}

proof fn clash_is_sharing(a: Series, b: Series) {
  claim do_clash(a, b)
    == (a.start() == b.start() and (share_a_name(a, b, :team) or share_a_name(a, b, :player)))

  if name_in_both(a, b) is some(name) {
    is_shared(a, b, :team, name)

    // If it isn't a team's name, it's a player's.
    is_shared(a, b, :player, name)
  }
}

proof fn is_shared(a: Series, b: Series, kind: NameKind, name: Text) {
  claim if a.mentions(kind, name) and b.mentions(kind, name) { share_a_name(a, b, kind) }
}

proof fn shared_before(
  rename: Rename,
  kind: NameKind,
  a: Series,
  b: Series,
  new_a: Series,
  new_b: Series,
) {
  require is_renamed(new_a, a, rename) and is_renamed(new_b, b, rename)
  require kind != :arena and a.start() == b.start() and not joins_across(rename, a, b)
  claim if share_a_name(new_a, new_b, kind) { share_a_name(a, b, kind) }

  prove every name: Text {
    if new_a.mentions(kind, name) and new_b.mentions(kind, name) { share_a_name(a, b, kind) }
  } by {
    came_from(rename, kind, a, new_a, name)

    // Had it come from another spelling here, the rename would have joined the two.
    came_from(rename, kind, b, new_b, name)
  }
}

proof fn came_from(rename: Rename, kind: NameKind, before: Series, after: Series, name: Text) {
  require is_renamed(after, before, rename)
  claim if after.mentions(kind, name) {
    if rename.kind == kind and name == rename.to {
      any was in rename.spellings { before.mentions(kind, was) }
    } else {
      before.mentions(kind, name)
    }
  }
}
