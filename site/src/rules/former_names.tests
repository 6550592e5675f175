import ./fixtures { Style, csv_file, date, log_of, series_on }
import ./series { Series }
import ./spreadsheet

fn renamed(kind: NameKind, from: Text, to: Text) -> Rename {
  Rename { id: from, number: 1, kind, from, to, spellings: [from, to] }
}

fn three_renames() -> FormerNames {
  FormerNames([
    renamed(:team, "Owls", "Nova"), renamed(:player, "Ann", "Zoe"), renamed(:arena, "Dune", "Cove"),
  ])
}

test "a former name means the current one however it's written, and only for its own kind" (
  style: Style,
) {
  (owls, ann, dune) = (style.write("owls"), style.write("ann"), style.write("dune"))
  var typed = Entry.of(series_on(1, "Ann x bo3 W@Owls:Dune/Bo L:Al/Bo"))
  typed.red = copy owls
  typed.games[0].red_players = [copy ann]
  typed.games[1].blue_players = [ann, owls]
  typed.games[1].arena = dune
  (entry, met) = three_renames().read_entry(typed)
  var expected = Entry.of(series_on(1, "Ann Nova bo3 W@Owls:Dune/Zoe L@Cove:Zoe/Bo"))
  expected.games[1].blue_players.push(style.write("owls"))
  expect entry == expected and taken_for(met) == "Owls for Nova, and Ann for Zoe, and Dune for Cove"
}

test "a file may mix former names with current ones, even within a series" {
  file = csv_file([
    "2026-01-01,17:00,Elk,OW LS,3,1,dune,Nova,Cy,Di; ann; Zoe",
    "2026-01-01,17:00,Elk,Nova,3,2,Cove,Owls,Ann,Di",
  ])

  (line, today) = ("Elk Nova bo3 L@Cove:Cy/Di,Zoe L@Cove:Zoe/Di", date("2026-06-01"))
  found = spreadsheet.read(file, log_of([]), today, "file", former: three_renames())
  expect found.added == [Series { ..series_on(1, line), id: "file-0" }]
    and found.former_names.size == 3
  again = spreadsheet.read(file, log_of([line]), today, "again", former: three_renames())
  expect again.added.is_empty() and again.already_logged == 1
}

test "a file's former names are given in the order that its cells have them" {
  file = csv_file([
    "2026-01-01,17:00,Nova,Elk,3,2,Cove,Owls,Ann,Cy",
    "2026-01-01,17:00,Nova,Elk,3,1,Dune,Nova,Zoe,Cy",
  ])

  found = spreadsheet.read(file, log_of([]), date("2026-06-01"), "file", former: three_renames())
  expect taken_for(found.former_names) == "Owls for Nova, and Ann for Zoe, and Dune for Cove"
}
