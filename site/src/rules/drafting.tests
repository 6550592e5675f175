import ./fixtures { date, log_of, owls_and_foxes }

test "a series is in progress until the day after it began, or until it's won" {
  log = log_of(["Foxes Owls bo3 W", "Owls Elk bo3 W"])
  expect in_progress(log, owls_and_foxes(log), date("2026-01-02"))?.id == "s1"
  expect in_progress(log, owls_and_foxes(log), date("2026-01-03")) is none

  over = log_of(["Foxes Owls bo3 W W"])
  expect in_progress(over, owls_and_foxes(over), date("2026-01-01")) is none
}

test "a team's last lineup is found under any spelling that it was saved with" {
  log = log_of(["KT_Rolster Elk bo1 W:Ann/Cy", "Elk KTRolster bo1 W:Cy/Al"])
  expect last_lineup(log, each("KT Rolster", "ktrolster")) == ["Al"]
}
