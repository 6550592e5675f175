import ./fixtures { labels, log_of }
import ./outing { all_outings }
import ./streak { current_streak }

// Each letter is a single game against the Elk, who play nobody else.
fn games(team: Str, letters: Str) -> List<Text> {
  List.filled_by(letters.size, at => "{team} Elk bo1 {letters[at..at + 1]}")
}

fn at_stake(lines: [Text]) -> Record? {
  outings = all_outings(log_of(lines.map(line => line[..])))
  scope = Scope { subject: :team("Owls"), unit: :games }
  history = scope.history(outings)
  record_at_stake(scope, try current_streak(history), history, outings)
}

fn summary(lines: [Text]) -> (Text, Bool, Int)? {
  at_stake(lines)
    .map(record => ("{record.holder.name()}", record.is_league_wide, record.outings.size))
}

test "a record is at stake from one short of it" {
  expect summary(games("Owls", "WWWWWWLWWWW")) is none
  expect summary(games("Owls", "WWWWWWLWWWWW")) == ("Owls", true, 6)
  expect summary(games("Owls", "WWWWWWLWWWWWWWW")) == ("Owls", true, 6)
}

test "a streak isn't its own record, and nor is a short run" {
  expect summary(games("Owls", "WWWWLWWWWWWW")) is none
}

test "the record is the longest earlier run, and not the latest" {
  record = at_stake(games("Owls", "LWWWWWLWWLWWWW")) else panic("it's one short")
  expect labels(record.outings) == ["s2.1 W", "s3.1 W", "s4.1 W", "s5.1 W", "s6.1 W"]
}

test "a team's own record is told when the league's is out of reach" {
  owls = games("Owls", "WWWWWLWWWWW")
  expect summary(games("Foxes", "WWWWWW") + owls) == ("Foxes", true, 6)
  expect summary(games("Foxes", "WWWWWWW") + owls) == ("Owls", false, 5)
}

test "a drought is measured against droughts" {
  expect summary(games("Owls", "LLLLLWWWWWWWWLLLL")) == ("Owls", false, 5)
}
