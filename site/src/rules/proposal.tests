import ./fixtures { all_series, log_of, series_on }
import ./series { Series }
import ../wording/refusal { rename_reason }

fn proposed(league: [Series], kind: NameKind, picked: Text, typed: Text) -> Proposal {
  propose(Request { kind, picked, typed }, Logbook(league), Set(), FormerNames([]), [], "r", 1)
}

fn renamed(lines: [Str], kind: NameKind, picked: Text, typed: Text) -> List<Series> {
  rename = proposed(all_series(lines), kind, picked, typed).rename
  all_series(lines).map(series => rename.applied_to(series))
}

fn answer(league: [Series], kind: NameKind, picked: Text, typed: Text) -> Text {
  proposal = proposed(league, kind, picked, typed) catch refusal { return rename_reason(refusal) }
  if proposal.is_merge { "merged" } else { "renamed" }
}

fn at_once(first: Str, second: Str) -> List<Series> {
  [series_on(1, first), Series { ..series_on(1, second), id: "t1" }]
}

test "a rename leaves the names of other kinds" {
  lines: List<Str> = ["Owls Elk bo1 W@Owls:Owls/Cy"]
  expect renamed(lines, :team, "Owls", "Nova") == all_series(["Nova Elk bo1 W@Owls:Owls/Cy"])
  expect renamed(lines, :player, "Owls", "Elk") == all_series(["Owls Elk bo1 W@Owls:Elk/Cy"])
  expect renamed(lines, :arena, "Owls", "a;b") == all_series(["Owls Elk bo1 W@a;b:Owls/Cy"])
}

const split: List<Str> = ["Elk owls bo1 W", "Owls Elk bo1 W", "Owls Foxes bo1 W", "Nova Elk bo1 L"]

test "all of a name's spellings take the new one, which is tidied as the form does" {
  expect series_with(:team, "OW LS", log_of(split).teams(), log_of(split)) == 3
  (typed, spelled) = each(("OWLS", "OWLS"), ("owls", "owls"), (" Ow\u{200b}  ls ", "Ow ls"))
  expect Logbook(renamed(split, :team, "Owls", typed)).teams() == ["Elk", "Foxes", "Nova", spelled]
  expect answer(all_series(split), :team, "Owls", typed) == "renamed"
}

test "a merge keeps the other's spelling, or its commoner one" {
  expect answer(all_series(split), :team, "Owls", "no va") == "merged"
  expect Logbook(renamed(split, :team, "Owls", "no va")).teams() == ["Elk", "Foxes", "Nova"]
  expect Logbook(renamed(split, :team, "Nova", "owls")).teams() == ["Elk", "Foxes", "Owls"]
}

test "a name has to be in the log, and its new one has to suit the form" {
  league = all_series(split + ["Owls Elk bo1 W:Ann/Cy"])
  expect answer(league, :team, each("", "Ann"), "Apex") == "Pick one of the log's teams."
  expect answer(league, :team, "Elk", each("", " \u{200b}")) == "Type the new name."
  expect answer(league, :team, "Elk", " Elk") == "That's already its name."
  expect answer(league, :player, "Ann", each("A;B", "A,B"))
    == "A player's name can't have a comma or a semicolon in it."
}

test "two teams that have met aren't joined, even if they're spellings of one name" {
  expect answer(all_series(split), :team, "Elk", "Foxes") == "merged"
  expect answer(all_series(split), :team, "Nova", "Elk")
    == "This would join two teams that have met: Nova vs Elk, 4 Jan 2026 17:00."
  expect answer(all_series(["Owls owls bo1 W"]), :team, "Owls", "Nova")
    == "This would join two teams that have met: Owls vs owls, 1 Jan 2026 17:00."
}

test "two players are joined only if one could have stood in for the other" {
  league = all_series(["Owls Elk bo3 W:Ann,Di/Cy W:Anne,Di/Bo"])
  expect answer(league, :player, "Anne", "Ann") == "merged"
  expect answer(league, :player, "Ann", each("Di", "Cy"))
    == "This would join two players who were in one game: Owls vs Elk, 1 Jan 2026 17:00."
  (picked, typed) = each(("Ann", "Bo"), ("Bo", "Ann"))
  expect answer(league, :player, picked, typed)
    == "This would join two players who were on opposing teams in one series: Owls vs Elk, 1 Jan 2026 17:00."
}

test "two teams or players that began at once aren't joined, but two arenas are" {
  league = at_once("Owls Foxes bo1 W:Ann/Bo", "Elk Yaks bo1 W@Reef:Cy/Di")
  why = "that began different series at the same moment: Owls vs Foxes, and Elk vs Yaks, 1 Jan 2026 17:00."
  expect answer(league, :team, "Yaks", "Owls") == "This would join two teams {why}"
  expect answer(league, :player, "Ann", "Cy") == "This would join two players {why}"
  expect answer(league, :arena, "Dune", "Reef") == "merged"
}

test "a name that's already in a clash can be renamed, unless that joins its spellings" {
  expect answer(at_once("Owls Foxes bo1 W", "Owls Elk bo1 W"), :team, "Owls", "Nova") == "renamed"
  expect answer(at_once("Owls Foxes bo1 W", "owls Elk bo1 W"), :team, "Owls", "Nova")
    .contains("at the same moment")
}

test "a rename notes whether only the sample league had the name" {
  log = log_of(["Owls Foxes bo1 W", "Owls Elk bo1 W"])
  (picked, was_made_up) = each(("foxes", true), ("Owls", false), ("Elk", false))
  (request, sample_ids) = (Request { kind: :team, picked, typed: "Nova" }, Set<Text>.of(["s1"]))
  expect propose(request, log, sample_ids, FormerNames([]), [], "r", 1).rename.was_made_up
    == was_made_up
}
