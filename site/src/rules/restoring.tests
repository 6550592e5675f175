import ./fixtures { log_of, series_on }

test "a deleted series whose sides are now one name is restored as it was" {
  deleted = series_on(1, "KT_Rolster ktrolster bo1 W:Ann/Bo")
  expect restored(deleted, Logbook([deleted]), log_of([])) == deleted
}
