// Every rename so far. A browser can't save the results, the airings and the cue sheets in one
// step, so a rename rewrites none of them, and is a single record that's either saved or not.
// Whatever else is saved notes the latest rename that it had seen, and is read through those that
// came after.
import ./airing { Airing }
import ./cues { CueSheets }
import ./rename { Rename }
import ./series { NameKind, Series }
import ./setup { Setup }
import ./specs/joining { has_same_results }
import ./spellings { spellings_of }

// The oldest comes first.
pub type Renames { pub readonly all: List<Rename> }

pub fn Renames.new(saved: [Rename]) -> Renames {
  Renames { all: saved.sorted_by(rename => (rename.number, rename.id[..])) }
}

pub fn Renames.latest(self) -> Int { @all.last()?.number else 0 }

// Going by the clock means that the number of one that was undone isn't used again.
pub fn Renames.next_number(self, now: Moment) -> Int { max(@latest() + 1, now.ms()) }

pub fn Renames.since(self, seen: Int) -> [Rename] {
  @all[@all.partition_point(rename => rename.number <= seen)..]
}

// Whether this name came by a rename, or has had another merged into it.
pub fn Renames.gave(self, kind: NameKind, name: Str) -> Bool {
  @all.any(rename => rename.kind == kind and rename.to == name)
}

// This name, and each that it had been given by the time of rename `seen`.
pub fn Renames.names_borne(self, kind: NameKind, first: Text, seen: Int) -> List<Text> {
  var borne: List<Text> = [first]
  for rename in @all {
    if rename.number <= seen and borne.any(name => rename.takes(kind, name)) {
      borne.push(rename.to)
    }
  }

  borne
}

pub fn Renames.series_now(self, take saved: Series) -> Series {
  claim has_same_results(result, saved)

  var series = saved
  for rename in @since(saved.renames_seen) { series = rename.applied_to(series) }
  series
}

pub fn Renames.results_now(self, saved: Map<Text, Series>) -> Map<Text, Series> {
  claim result.size == saved.size
  claim every id, series in saved {
    result.get(id) is some(now) and has_same_results(now, series)
  }

  var results = saved
  for _, edit series in results { series = @series_now(series) }
  results
}

// The same for a series that was out of the log after rename `seen`. The later ones may not have
// met its spellings.
pub fn Renames.absent_series_now(self, take absent: Series, seen: Int) -> Series {
  var series = absent
  for rename in @since(seen) {
    names = series.names(rename.kind)
    spellings = spellings_of(rename.from, names) + spellings_of(rename.to, names) + [rename.to]
    series = Rename { ..copy rename, spellings }.applied_to(series)
  }

  series
}

// Its sentence stays as it was said.
pub fn Renames.airing_now(self, take saved: Airing) -> Airing {
  var airing = saved
  for rename in @since(airing.renames_seen) { airing.story = airing.story.renamed(rename) }
  airing
}

pub fn Renames.sheets_now(self, take saved: CueSheets) -> CueSheets {
  var sheets = saved
  for rename in @since(saved.renames_seen) { sheets = sheets.renamed(rename) }
  sheets
}

pub fn Renames.setup_now(self, take saved: Setup) -> Setup {
  var setup = saved
  for rename in @since(saved.renames_seen) { setup = setup.renamed(rename) }
  setup
}
