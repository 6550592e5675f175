// Puts into words why a series, a file or a rename was refused.
import ../rules/checker { Problem, first_year }
import ../rules/proposal { Refusal }
import ../rules/rename { Obstacle }
import ../rules/series { Series }
import ../rules/spreadsheet { Flaw, Unreadable }
import ./english

pub fn entry_reason(problem: Problem) -> Text {
  match problem {
    :no_date => "Give the date and the time that the series began."
    :too_early => "Check the year, which is before {first_year}."
    :in_future => "That date hasn't come yet."
    :no_team => "Name both teams."
    :same_team => "A team can't play itself."
    :double_booked(team) => "{team} already have a series at that date and time."
    :id_taken => "The log already has this series."
    :changed_elsewhere => "Another tab has changed this series. Cancel, and open it again."
    :no_games => "Add at least one game."
    :played_on => "The series was won before its last game. Check the format, or remove a game."
    :no_arena(game) => "Game {game} needs an arena."
    :no_winner(game) => "Game {game} needs a winner."
    :no_players(game) => "Game {game} needs the players on both sides."
    :on_both_sides(game) => "Game {game} has a player on both sides."
    :separator_in_name(game) =>
      "Game {game} has a player with a comma or a semicolon in their name."
  }
}

pub fn file_reason(unreadable: Unreadable) -> Text {
  match unreadable {
    :not_a_table(detail) => detail
    :flawed(series, flaw) => "{series.blue} vs {series.red} on {series.day}: {flaw_reason(flaw)}"
  }
}

fn flaw_reason(flaw: Flaw) -> Text {
  match flaw {
    :bad_format => "Its best_of has to be 1, 3, 5 or 7, and the same for every game."
    :misnumbered => "Its games have to be numbered from 1, with none missing or repeated."
    :unknown_winner(game) => "The winner of game {game} isn't one of its teams."
    :refused(problem) => entry_reason(problem)
    :retimed(in_file, in_log) => "The file has this series at {in_file}, and the log has it at {in_log}. If it's a true rematch, the form accepts it."
  }
}

pub fn rename_reason(refusal: Refusal) -> Text {
  match refusal {
    :not_in_log(kind) => "Pick one of the log's {kind.name}s."
    :no_name => "Type the new name."
    :separator_in_name => "A player's name can't have a comma or a semicolon in it."
    :unchanged => "That's already its name."
    :anothers(name) =>
      "{name.former} is a former name of {name.current}. Forget it first, if it's now another's."
    :blocked(rename, obstacle) => "This would join two {rename.kind.name}s {describe(obstacle)}."
    :not_saved => "This browser couldn't save it, so nothing was renamed."
  }
}

fn describe(obstacle: Obstacle) -> Text {
  match obstacle {
    :met(series) => "that have met: {cite(series)}"
    :in_one_game(series) => "who were in one game: {cite(series)}"
    :opposed(series) => "who were on opposing teams in one series: {cite(series)}"
    :at_once(first, second) => "that began different series at the same moment: {first.blue} vs {first.red}, and {cite(second)}"
  }
}

fn cite(series: Series) -> Text {
  "{series.blue} vs {series.red}, {english.date(series.day)} {series.clock()}"
}
