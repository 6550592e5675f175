import ./fixtures { date, log_of }
import ./logbook { Logbook }
import ./rename { Rename }
import ./spreadsheet

test "every series of the sample league is known as the sample's" {
  expect sample_league().all(series => is_sample(series))
}

type Pick = Int where 0 <= it < 186
type Teams = made_up | own_blue | own_red | both_own

// What she may have done to a sample series, or how she may have logged one like it.
type Route = edited | redated | backed_up | logged_anew

test "a series is the sample's if it came from there, and still has no team of her own" (
  pick: Pick,
  teams: Teams,
  route: Route,
) {
  var series = copy sample_league()[pick]
  series.games[0].arena = "Dune"
  if teams is :own_blue | :both_own { series.blue = "Owls" }
  if teams is :own_red | :both_own { series.red = "Foxes" }
  today = date("2027-01-08")
  series = match route {
    :edited => series
    :redated => Series { ..series, day: today }
    :backed_up =>
      spreadsheet.read(spreadsheet.write(Logbook([series])), log_of([]), today, "file").added[0]
    :logged_anew => Series { ..series, id: "new", day: today }
  }

  expect is_sample(series) == (teams == :made_up and route != :logged_anew)
}

test "a real series isn't taken for the sample's because a club was given its team's name" (
  pick: Pick,
) {
  made_up = copy sample_league()[pick]
  rename = Rename {
    id: "r",
    number: 1,
    kind: :team,
    from: made_up.blue,
    to: "Owls",
    spellings: [made_up.blue, "Owls"],
  }

  var series = Series { ..rename.applied_to(made_up), id: "file-1", renames_seen: 1 }
  expect is_sample(series, renames: Renames([rename]))
  series.games[0].arena = "Dune"
  expect not is_sample(series, renames: Renames([rename]))
}
