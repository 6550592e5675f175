// Importing a series that the log has at another time of day.
import test_tabs { BrowserTab, css, open_tab, wait }
import ../page_steps {
  fill_in, go_to, import_file, import_rows, open_with, remove_sample, rename, sentences,
  teams_listed, three_nil, times_listed, toasts,
}

with test_tabs

fn refusal(tab: BrowserTab) -> Text? { tab.texts(css(".alert p")).first() }

test "a backup from before a time was corrected is refused, even after a rename" {
  tab = open_with([three_nil], address: "/results")
  tab.click("Export CSV")
  tab.click("Edit Owls vs Foxes, 1 Jan 2026 17:00")
  tab.type("Start", "20:00")
  tab.click("Save")
  team = each("Owls", "Nova")
  if team != "Owls" { rename(tab, :team, "Owls", team) }
  import_file(tab, tab.downloads()[0].body)
  expect refusal(tab)
    == "Nothing was imported. {team} vs Foxes on 2026-01-01: The file has this series at 17:00, and the log has it at 20:00. If it's a true rematch, the form accepts it."
  go_to(tab, "Match desk")
  expect sentences(tab).has("{team} have won 3 straight games.")
}

test "a file is refused whole for the two times, unless a series in it has a fault of its own" {
  (arena, why) = each(
    (
      "Dune",
      "Owls vs Foxes on 2026-01-01: The file has this series at 20:00, and the log has it at 17:00. If it's a true rematch, the form accepts it.",
    ),
    ("", "Elk vs Yaks on 2026-01-02: Game 1 needs an arena."),
  )

  tab = open_with(["Owls Foxes bo1 W:Ann/Bo"], address: "/results")
  import_rows(tab, [
    "2026-01-01,20:00,Owls,Foxes,1,1,Dune,Owls,Ann,Bo",
    "2026-01-02,17:00,Elk,Yaks,1,1,{arena},Elk,Cy,Di",
  ])

  expect refusal(tab) == "Nothing was imported. {why}" and teams_listed(tab) == ["Owls", "Foxes"]
}

test "the same result at another time counts as new if its sides are swapped" {
  tab = open_with(["Owls Foxes bo1 W:Ann/Bo"], address: "/results")
  import_rows(tab, ["2026-01-01,20:00,Foxes,Owls,1,1,Dune,Owls,Bo,Ann"])
  expect toasts(tab) == ["Added 1 series."]
}

type Rematch = beside_the_first | typed | won_by_foxes

test "a true rematch can be logged, and is restored from a backup" {
  set_time_limit(120s)
  tab = open_with(["Owls Foxes bo1 W:Ann/Bo"], address: "/results")
  match each(Rematch.beside_the_first, :typed, :won_by_foxes) {
    :beside_the_first => import_rows(tab, [
      "2026-01-01,20:00,Owls,Foxes,1,1,Dune,Owls,Ann,Bo",
      "2026-01-01,17:00,Owls,Foxes,1,1,Dune,Owls,Ann,Bo",
    ])
    :won_by_foxes => import_rows(tab, ["2026-01-01,20:00,Owls,Foxes,1,1,Dune,Foxes,Ann,Bo"])
    :typed => {
      tab.click("Log a series")
      for (field, text) in [
        ("Blue side", "Owls"),
        ("Red side", "Foxes"),
        ("Date", "2026-01-01"),
        ("Start", "20:00"),
        ("Game 1 Arena", "Dune"),
      ] {
        fill_in(tab, field, text)
      }

      for button in ["Bo1", "Owls won game 1", "Save"] { tab.click(button) }
    }
  }

  expect times_listed(tab) == ["1 Jan 2026 20:00", "1 Jan 2026 17:00"]
  tab.click("Export CSV")
  other = open_tab("/results", browser: "studio")
  wait(1s)
  remove_sample(other)
  import_file(other, tab.downloads()[0].body)
  expect times_listed(other) == times_listed(tab)
}
