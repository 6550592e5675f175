// What the researcher has to know about the log before she trusts a fact from it.
import icons { Icon }
import widgets/dialog
import ../rules/doubts { Doubt }
import ../state/editor
import ../state/on_air
import ../state/own_log
import ../state/results
import ../wording/warning

pub view StorageNotice() {
  if results.is_unavailable {
    <p class="alert danger" role="alert">
      "This browser won't open its storage, so the log can't be read or kept."
    </p>
  }
}

pub view DoubtNotices() {
  for at, doubt in results.doubts key at {
    match doubt {
      :made_up => <SampleNotice/>
      :unreadable(_) => <p class="alert danger" role="alert">
        "{warning.problem(doubt, :english)} Any count here may be missing results."
      </p>
      :unreadable_renames(_) => <p class="alert danger" role="alert">
        "{warning.problem(doubt, :english)} Older results may be counted apart, under a former name."
      </p>
      :splits(_) => <ListedDoubt
        doubt={doubt}
        effect="Each spelling is counted apart, so the facts about them may be false."
        advice="To join them, go to Results, and edit and save each series that has the rarer spelling."
      />
      :clashes(_) => <ListedDoubt
        doubt={doubt}
        effect="Both are counted, in no sure order, so the facts about them may be false."
        advice="Go to Results, and correct a time or a name, or delete the one that's a repeat."
      />
    }
  }
}

view ListedDoubt(doubt: Doubt, effect: Str, advice: Str) {
  <div class="alert warning" role="alert">
    <div>
      <p><b>"{warning.problem(doubt, :english)} "</b>{effect}</p>
      <ul>
        for at, detail in warning.details(doubt, :english) key at { <li>{detail}</li> }
      </ul>
      <p>{advice}</p>
    </div>
  </div>
}

// This makes no fact false, so it isn't one of the doubts that a copied cue sheet carries.
pub view AiringNotice() {
  if on_air.unreadable_count > 0 {
    <p class="alert warning" role="alert">
      "{on_air.unreadable_count.with_noun("saved airing", "saved airings")} couldn't be read. A fact that was used on air may show as fresh."
    </p>
  }
}

view SampleNotice() {
  action ask_to_clear() {
    skip if running

    detail = "Its series go, and so do its former names and the record of what was said about it. Any series that you logged yourself will stay."
    if await dialog.confirm(
      "Remove the sample league?",
      detail: detail,
      accept: "Remove",
      is_destructive: true,
    ) {
      own_log.start()
    }
  }

  <p class="sample">
    "You're looking at a made-up league, so that there's a history to search. "
    <button class="link" on.click={ask_to_clear()}>"Start my own log"</button>
  </p>
}

pub view EmptyLog() {
  <div class="empty">
    <Icon name={icons.swords}/>
    <h2>"The log is empty"</h2>
    <p>"Log or import some results. Then pick two teams here to see what's worth saying."</p>
    <div class="row">
      <button class="primary" on.click={editor.open_new()}>"Log a series"</button>
      <button on.click={results.load_sample()}>"Load the sample league"</button>
    </div>
  </div>
}
