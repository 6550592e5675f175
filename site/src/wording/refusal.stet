// Puts into words why a rename was refused.
import ../rules/proposal { Refusal }
import ../rules/rename { Obstacle }
import ../rules/series { Series }
import ./english

pub fn reason(refusal: Refusal) -> Text {
  match refusal {
    :not_in_log(kind) => "Pick one of the log's {kind.name}s."
    :no_name => "Type the new name."
    :separator_in_name => "A player's name can't have a comma or a semicolon in it."
    :unchanged => "That's already its name."
    :anothers(name) =>
      "{name.former} is a former name of {name.current}. Forget it first, if it's now another's."
    :blocked(rename, obstacle) => "This would join two {rename.kind.name}s {describe(obstacle)}."
    :not_saved => "This browser couldn't save it, so nothing was renamed."
  }
}

fn describe(obstacle: Obstacle) -> Text {
  match obstacle {
    :met(series) => "that have met: {cite(series)}"
    :in_one_game(series) => "who were in one game: {cite(series)}"
    :opposed(series) => "who were on opposing teams in one series: {cite(series)}"
    :at_once(first, second) => "that began different series at the same moment: {first.blue} vs {first.red}, and {cite(second)}"
  }
}

fn cite(series: Series) -> Text {
  "{series.blue} vs {series.red}, {english.date(series.day)} {series.clock()}"
}
