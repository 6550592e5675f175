// What the researcher has to know about the log before she trusts a fact from it.
import icons { Icon }
import widgets/dialog
import ../rules/clashes { Clash, name_in_both }
import ../rules/spellings { replace_invisible, split_names }
import ../state/editor
import ../state/on_air
import ../state/results
import ../wording/english

pub view StorageNotice() {
  if results.is_unavailable {
    <p class="alert danger" role="alert">
      "This browser won't open its storage, so the log can't be read or kept."
    </p>
  } else if results.unreadable_count > 0 {
    <p class="alert danger" role="alert">
      "{results.unreadable_count} saved series couldn't be read. Any count here may be missing results."
    </p>
  }
}

// Saved series are shown and counted as they were spelled, so a name with two spellings is split.
pub view SpellingNotice() {
  live splits = describe_splits("team", results.teams)
    + describe_splits("player", results.players)
    + describe_splits("arena", results.arenas)

  if not @splits.is_empty() {
    <div class="alert warning" role="alert">
      <div>
        <p>
          <b>"Some names are spelled in more than one way. "</b>
          "Each spelling is counted apart, so the facts about them may be false."
        </p>
        <ul>
          for split in @splits { <li>{split}</li> }
        </ul>
        <p>
          "To join them, go to Results, and edit and save each series that has the rarer spelling."
        </p>
      </div>
    </div>
  }
}

fn describe_splits(noun: Str, known: [Text]) -> List<Text> {
  split_names(known).map(spellings => {
    "The {noun} “{replace_invisible(spellings.join("” and “"), "□")}”"
  })
}

// An old file that has no real times could have hundreds.
const most_clashes_listed = 5

pub view ClashNotice() {
  live listed = min(results.log.clashes.size, most_clashes_listed)

  if not results.log.clashes.is_empty() {
    <div class="alert warning" role="alert">
      <div>
        <p>
          <b>"Some series begin at the same moment, with a team or a player in both. "</b>
          "Both are counted, in no sure order, so the facts about them may be false."
        </p>
        <ul>
          for at, clash in results.log.clashes[..@listed] key at {
            <li>{describe_clash(clash)}</li>
          }
          if results.log.clashes.size > @listed {
            <li>"and {results.log.clashes.size - @listed} more"</li>
          }
        </ul>
        <p>"Go to Results, and correct a time or a name, or delete the one that's a repeat."</p>
      </div>
    </div>
  }
}

fn describe_clash(clash: Clash) -> Text {
  (first, second) = (clash.first.value, clash.second.value)
  name = name_in_both(first, second) else panic("a clash has someone in both series")
  "{name}, {english.date(first.day)} {first.clock()}: {first.blue} vs {first.red}, and {second.blue} vs {second.red}"
}

pub view SampleNotice() {
  action ask_to_clear() {
    skip if running

    detail = "Its series go, and so does the record of what was said about them. Any series that you logged yourself will stay."
    if await dialog.confirm(
      "Remove the sample league?",
      detail: detail,
      accept: "Remove",
      is_destructive: true,
    ) {
      known = results.teams + results.players
      results.remove_sample()
      left = results.teams + results.players
      on_air.forget_about(known.filter(name => not left.has(name)))
    }
  }

  if results.has_sample {
    <p class="sample">
      "You're looking at a made-up league, so that there's a history to search. "
      <button class="link" on.click={ask_to_clear()}>"Start my own log"</button>
    </p>
  }
}

pub view EmptyLog() {
  <div class="empty">
    <Icon name={icons.swords}/>
    <h2>"The log is empty"</h2>
    <p>"Log or import some results. Then pick two teams here to see what's worth saying."</p>
    <div class="row">
      <button class="primary" on.click={editor.open_new()}>"Log a series"</button>
      <button on.click={results.load_sample()}>"Load the sample league"</button>
    </div>
  </div>
}
