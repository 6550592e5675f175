import json
import ./fixtures { series_on }

test "a series has no winner until a side has enough games" {
  live_one = series_on(1, "Owls Foxes bo5 W L W")
  expect not live_one.is_finished()
  expect live_one.score(:red) == "1–2"

  over = series_on(1, "Owls Foxes bo5 W L L L")
  expect over.is_won_by(:red) and not over.is_won_by(:blue)
}

test "only the last possible game is a decider" {
  series = series_on(1, "Owls Foxes bo3 W L W")
  expect [0, 1, 2].map(at => series.is_decider(at)) == [false, false, true]
}

test "a saved series that couldn't have happened isn't read" {
  series = series_on(1, "Owls Foxes bo3 W:Ann/Bo W")
  saved = json.encode(series)
  expect json.try_decode<Series>(saved) == series
  expect json.try_decode<Series>(saved.replace("three", "one")) is none
  expect json.try_decode<Series>(saved.replace("Foxes", "Owls")) is none
  expect json.try_decode<Series>(saved.replace("Bo", "Ann")) is none
}
