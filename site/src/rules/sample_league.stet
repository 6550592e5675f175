// A made-up league, so that there's something to search on a first visit. It's played out from a
// fixed seed, and so is the same every time.
import random
import time
import ./series { BestOf, Game, Series, Side, wins }

pub const id_prefix = "sample-"
const seed = 1008
const splits = 6
const lineup_size = 3

// The last arena only joins the pool for the final split.
const arenas: List<Text> = [
  "Frost Gate", "Neon Harbor", "Bamboo Maze", "Ashen Ridge", "Moon Palace", "Salt Flats",
]

data Club { name: Text, strength: F64, best_arena: Size, worst_arena: Size, players: List<Text> }

fn club(name: Str, strength: F64, best_arena: Size, worst_arena: Size, players: Str) -> Club {
  Club {
    name,
    strength,
    best_arena,
    worst_arena,
    players: players.words().list().map(it => "{it}"),
  }
}

fn founding_clubs() -> List<Club> {
  [
    club("Seoul Magpies", 0.7, 0, 2, "Haneul Rook Zero Mint"),
    club("Busan Breakers", 0.5, 1, 0, "Pado Anchor Lumi Kite"),
    club("Incheon Gulls", 0.2, 2, 3, "Gale Dawn Sori Pixel"),
    club("Daegu Embers", 0.1, 3, 4, "Bulti Cinder Maru Onyx"),
    club("Daejeon Comets", 0.0, 4, 1, "Byeol Orbit Quill Tess"),
    club("Gwangju Lanterns", -0.3, 0, 3, "Bit Wick Nabi Juno"),
    club("Suwon Sentries", -0.4, 2, 1, "Bastion Horang Pike Vesper"),
    club("Jeju Divers", -0.8, 1, 4, "Sumbi Coral Gyul Drift"),
  ]
}

pub const club_names: List<Text> = founding_clubs().map(it => it.name)

pub fn sample_league() -> List<Series> {
  var rng = random.new(seed), clubs = founding_clubs(), all = List<Series>()
  for split in 0..splits {
    if split == splits / 2 { trade_players(edit clubs) }
    pool_size = if split == splits - 1 { arenas.size } else { arenas.size - 1 }
    for slot, (blue, red, best_of) in schedule(clubs.size, edit rng) {
      all.push(Series {
        id: "{id_prefix}{all.size + 1}",
        day: match_day(split, slot / 2),
        starts_at: time.TimeOfDay.of(17 + 3 * (slot % 2), 0, 0) else panic("that's a time"),
        blue: clubs[blue].name,
        red: clubs[red].name,
        best_of,
        games: play_series(clubs[blue], clubs[red], best_of, pool_size, edit rng),
      })
    }
  }

  all
}

fn trade_players(edit clubs: List<Club>) {
  for (buyer, seller) in [(0, 4), (1, 2), (3, 6)] {
    leaving = copy clubs[buyer].players[2]
    clubs[buyer].players[2] = copy clubs[seller].players[0]
    clubs[seller].players[0] = leaving
  }
}

// Every club meets every other, and then the strongest four have playoffs.
fn schedule(club_count: Size, edit rng: random.Rng) -> List<(Int, Int, BestOf)> {
  var fixtures = List<(Int, Int, BestOf)>()
  for a in 0..club_count {
    for b in 0..a {
      fixtures.push(if rng.chance(0.5) { (a, b, :three) } else { (b, a, :three) })
    }
  }

  rng.shuffle(edit fixtures)
  fixtures + [(0, 3, :five), (1, 2, :five), (rng.below(2) * 3, 1 + rng.below(2), :five)]
}

// A split lasts four months, and has two series each week.
fn match_day(split: Int, week: Int) -> time.Date {
  time.Date.of(2025 + split / 3, 1 + 4 * (split % 3), 5)?.plus_days(7 * week)
    else panic("that's a date")
}

fn play_series(
  blue: Club,
  red: Club,
  best_of: BestOf,
  pool_size: Size,
  edit rng: random.Rng,
) -> List<Game> {
  var games = List<Game>()
  for arena in rng.sample(List.filled_by(pool_size, at => at), best_of.games) {
    if Side.all.any(side => wins(games, side) == best_of.wins_needed) { break }
    edge = blue.strength_on(arena) - red.strength_on(arena)
    games.push(Game {
      arena: arenas[arena],
      winner: if rng.chance(0.5 + 0.2 * edge) { :blue } else { :red },
      blue_players: blue.lineup(edit rng),
      red_players: red.lineup(edit rng),
    })
  }

  games
}

fn Club.strength_on(self, arena: Int) -> F64 {
  if arena == @best_arena { return @strength + 1.4 }
  if arena == @worst_arena { @strength - 1.4 } else { @strength }
}

// The club's last player is its substitute, who comes in for one game in three.
fn Club.lineup(self, edit rng: random.Rng) -> List<Text> {
  var lineup: List<Text> = @players[..lineup_size]
  if rng.below(3) == 0 { lineup[rng.below(lineup_size)] = @players[lineup_size] }
  lineup
}

test "the sample league is two years of finished series" {
  league = sample_league()
  expect league.size == 186
  expect league.all(series => series.is_finished())
  expect league.all(series => series.day.year is 2025 | 2026)
}
