// However names are spaced or capitalized, and however they come in, the counts are the same.
import ./checker { Checker }
import ./entry { Entry, GameEntry }
import ./fixtures { Style, date, series_on }
import ./search { search }
import ./series { Series }
import ./setup { Setup }
import ./spreadsheet

type Pairing = kt_hanwha | hanwha_kt | kt_gen | gen_gen

data Fixture { pairing: Pairing, is_upset: Bool, is_imported: Bool, styles: List<Style> }

fn plain_series(day: Int, fixture: Fixture) -> Series {
  (teams, lineups) = match fixture.pairing {
    :kt_hanwha => ("ktrolster 한화생명", "showmaker,하늘/émile")
    :hanwha_kt => ("한화생명 ktrolster", "émile/showmaker")
    :kt_gen => ("ktrolster gen.g", "showmaker/show-maker")
    :gen_gen => ("geng gen.g", "하늘/show-maker")
  }

  went = if fixture.is_upset { "L" } else { "W" }
  series_on(day, "{teams} bo3 {went}@frostgate:{lineups} {went}@투혼:{lineups}")
}

// Writes each name in the next of its styles.
data Typist { styles: List<Style>, written: Int = 0 }

fn Typist.write(edit self, name: Str) -> Text {
  if @styles.is_empty() { return name }
  style = @styles[@written % @styles.size]
  @written += 1
  style.write(name)
}

fn Typist.entry(edit self, series: Series) -> Entry {
  games = series.games.map(game => GameEntry {
    arena: @write(game.arena),
    winner: game.winner,
    blue_players: game.blue_players.map(name => @write(name)),
    red_players: game.red_players.map(name => @write(name)),
  })

  Entry { ..Entry.of(series), blue: @write(series.blue), red: @write(series.red), games }
}

fn Typist.file(edit self, series: Series) -> Text {
  var text = "date,time,best_of,game,blue_team,red_team,winner,arena,blue_players,red_players\n"
  for at, game in series.games {
    names: List<Text> = [series.blue, series.red, series.team(game.winner), game.arena]
    lineups = [game.blue_players, game.red_players]
    cells = names.map(name => @write(name))
      + lineups.map(lineup => lineup.map(name => @write(name)).join(";"))
    text.add("{series.day},17:00,3,{at + 1},{cells.join(",")}\n")
  }

  text
}

// How many teams, players and arenas there are, and each count on the latest pairing's desk.
fn counts(log: Logbook) -> List<Int> {
  facts = if (Setup {}).matchup(log) is some(matchup) { search(log, matchup) } else { [] }
  names: List<Int> = [log.teams().size, log.players().size, log.arenas().size]
  names + facts.map(fact => Int(fact.support().size)).sorted()
}

test "spacing and capitals make no difference to any count" (season: List<Fixture>) {
  today = date("2100-01-01")
  var plain = List<Series>(), logged = List<Series>()
  for at, fixture in season {
    (series, log) = (plain_series(at + 1, fixture), Logbook(logged))
    var typist = Typist { styles: fixture.styles }, checker = Checker(log, today)
    if fixture.is_imported {
      logged.append(spreadsheet.read(typist.file(series), log, today, series.id).added)
    } else {
      logged.push(checker.accept(typist.entry(series)))
    }

    again = spreadsheet.read(typist.file(series), Logbook(logged), today, "again")
    expect again.added.is_empty() and again.already_logged == 1
    plain.push(series)
  }

  expect counts(Logbook(logged)) == counts(Logbook(plain))
}

test "of the spellings that a log has, the commonest is kept, or else the first" {
  var names = Names(["Gen G", "GenG", "GenG", "D RX", "DRX", "KT", "K T"])
  expect ["Gen G", "DRX", "K T"].map(typed => names.spell(typed)) == ["GenG", "D RX", "KT"]
}

// The claims take a name as it is once it's tidied.
test "tidying a name leaves it the same name" (style: Style, text: Text) {
  var typist = Typist { styles: [style] }
  typed = "{style.gap.text}{text}{typist.write("émile 한화")}\u{feff}"
  expect key_of(tidy(typed)) == key_of(typed) and key_of(tidy(text)) == key_of(text)
}

test "no character that doesn't print makes a second name, or is a name by itself" {
  for code in 0..0x10000 {
    unseen = Char.of(u32(code)) else continue
    if unicode.is_printable(unseen) or unicode.category(unseen) is :private_use | :unassigned {
      continue
    }

    var names = Names(["한화생명"])
    expect names.spell("한화{unseen}생명") == "한화생명" and names.spell("{unseen}").is_empty()
  }
}
