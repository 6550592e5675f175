// The cue sheet in brief, beside the facts, where its order can be changed.
import icons { Icon }
import extra/sortable { Sortable }
import ../state/cue_sheet
import ../state/desk
import ../state/voice

pub view CuePanel() {
  <div class="panel cue-panel">
    <h2>"Cue sheet"</h2>
    <LapsedNotice/>
    if cue_sheet.cues.is_empty() {
      <p class="muted">"Add the facts that the commentators should have in front of them."</p>
      <QuickPick/>
    } else {
      <Sortable
        items={cue_sheet.cues}
        id={cue => cue.story}
        name={cue => voice.line(cue.fact).sentence()}
        label="Cue sheet"
        on.move={cue_sheet.move(value)}
      >
        view row(cue) {
          sentence = voice.line(cue.fact).sentence()
          <span class="cue" class.muted={cue.is_used()}>{sentence}</span>
          <button
            class="ghost icon small"
            aria-label="Take off: {sentence}"
            on.click={cue_sheet.take_off(cue.story)}
          >
            <Icon name={icons.x}/>
          </button>
        }
      </Sortable>
      <a class="button primary" href="/sheet">"Open the cue sheet"</a>
    }
  </div>
}

pub view QuickPick() {
  <button
    class="primary"
    disabled={desk.facts.all(ranked => ranked.is_used())}
    on.click={cue_sheet.start_with_the_best()}
  >
    "Start with the top five"
  </button>
}

pub view LapsedNotice() {
  if cue_sheet.lapsed_count > 0 {
    <div class="alert warning lapsed" role="status">
      <span>
        "{cue_sheet.lapsed_count.with_noun("fact has", "facts have")} come off the sheet, since the results or the match changed."
      </span>
      <button class="small" on.click={cue_sheet.drop_lapsed()}>"OK"</button>
    </div>
  }
}
