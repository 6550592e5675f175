// A scope is the question that a fact answers: whose results, counted in what, and under which
// conditions. The search and the sentence both work from this one value.
import ./outing { Outing, Unit }
import ./rename { Rename }
import ./series { BestOf, NameKind }
import ./spellings { key_of }

pub const max_conditions = 2

pub type Subject = team(Text) | player(Text)

pub type Condition =
  | against(team: Text)
  | facing(player: Text)
  | alongside(player: Text)
  | on_arena(Text)
  | in_opener
  | in_decider
  | best_of(BestOf)
  | after_winning_opener
  | after_losing_opener

pub data Scope { subject: Subject, unit: Unit, conditions: List<Condition> = [] }
  where @conditions.size <= max_conditions

pub fn Subject.name(self) -> Str {
  match self {
    :team(name) | :player(name) => name
  }
}

pub fn Subject.took_part(self, outing: Outing) -> Bool {
  match self {
    :team(name) => outing.team() == name
    :player(name) => outing.fields(name, outing.side)
  }
}

// Whether this is the subject's result, though a correction may have respelled the name. An old log
// can have one spelling on each side, so the exact one comes first.
pub fn Subject.has_result(self, outing: Outing) -> Bool {
  if @took_part(outing) { return true }
  if @took_part(Outing { ..outing, side: outing.side.other() }) { return false }
  match self {
    :team(name) => key_of(outing.team()) == key_of(name)
    :player(name) => outing.game() is some(game)
      and game.players(outing.side).any(player => key_of(player) == key_of(name))
  }
}

pub fn Condition.holds(self, outing: Outing) -> Bool {
  match self {
    :against(team) => outing.opponent() == team
    :facing(player) => outing.fields(player, outing.side.other())
    :alongside(player) => outing.fields(player, outing.side)
    :on_arena(arena) => outing.game() is some(game) and game.arena == arena
    :in_opener => outing.part == :game(0)
    :in_decider => outing.part is :game(position) and outing.series.is_decider(position)
    :best_of(format) => outing.series.best_of == format
    :after_winning_opener => outing.series.took_first_lead(outing.side)
    :after_losing_opener => outing.series.took_first_lead(outing.side.other())
  }
}

pub fn Scope.covers(self, outing: Outing) -> Bool {
  outing.unit() == @unit
    and @subject.took_part(outing)
    and @conditions.all(condition => condition.holds(outing))
}

// The outings that a count under this scope is made from.
pub fn Scope.history(self, outings: [Outing]) -> List<Outing> {
  // Games and whole series are never mixed.
  claim every outing in result { (outing.part is :whole) == (@unit == :series) }

  outings.filter(outing => @covers(outing))
}

// The teams, players and arenas that a sentence under this scope names.
pub fn Scope.names(self) -> List<Text> { NameKind.all.flat_map(kind => @names_of(kind)) }

pub fn Condition.named(self) -> (NameKind, Text)? {
  match self {
    :against(team) => (:team, team)
    :facing(player) | :alongside(player) => (:player, player)
    :on_arena(arena) => (:arena, arena)
    else => none
  }
}

pub fn Scope.names_of(self, kind: NameKind) -> List<Text> {
  var names = List<Text>()
  if (kind, @subject) is (:team, :team(name)) | (:player, :player(name)) { names.push(name) }
  for condition in @conditions {
    if condition.named() is some((its_kind, name)) and its_kind == kind { names.push(name) }
  }

  names
}

pub fn Scope.renamed(self, rename: Rename) -> Scope {
  subject: Subject = match @subject {
    :team(name) => :team(rename.follow(:team, name))
    :player(name) => :player(rename.follow(:player, name))
  }

  Scope { ..self, subject, conditions: @conditions.map(condition => condition.renamed(rename)) }
}

fn Condition.renamed(self, rename: Rename) -> Condition {
  match self {
    :against(team) => :against(rename.follow(:team, team))
    :facing(player) => :facing(rename.follow(:player, player))
    :alongside(player) => :alongside(rename.follow(:player, player))
    :on_arena(arena) => :on_arena(rename.follow(:arena, arena))
    else => self
  }
}

// The same subject and unit, under no conditions.
pub fn Scope.overall(self) -> Scope { Scope { subject: @subject, unit: @unit } }

// A search can start from the subject's own results, and needn't read the whole log for each scope.
pub proof fn narrowing_loses_nothing(scope: Scope, outings: [Outing]) {
  spec overall = outings.filter(outing => scope.overall().covers(outing))
  claim overall.filter(outing => scope.covers(outing))
    == outings.filter(outing => scope.covers(outing))

  if outings.size > 0 { narrowing_loses_nothing(scope, outings[..outings.size - 1]) }
}
