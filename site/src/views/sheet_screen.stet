// The cue sheet in large type, to read from, print or copy.
import icons { Icon }
import widgets/toasts
import ../app { Layout }
import ../rules/kind { kind_of }
import ../rules/ranking { Ranked }
import ../state/cue_sheet
import ../state/desk
import ../state/results
import ../state/voice
import ../wording/script { plain_text, support_lines }
import ./cue_panel { LapsedNotice, QuickPick }
import ./fact_card { Sentence, UsedButton }

view SheetScreen() at "/sheet" in Layout {
  live title = desk.matchup.map(it => "{it.blue.team} vs {it.red.team}") else "Cue sheet"

  action copy_text() {
    skip if running

    facts = cue_sheet.cues.map(cue => cue.fact)
    text = plain_text(@title, results.doubts, facts, desk.unplayed, voice.current)
    if await Clipboard.write(text) {
      toasts.show("Copied the cue sheet.", kind: :success)
    } else {
      toasts.show("This browser wouldn't copy it.", kind: :error)
    }
  }

  <title>"Cue sheet · Streaks for the Broadcast"</title>
  <header>
    <hgroup><h1>{@title}</h1><p>"For the commentators"</p></hgroup>
    if not cue_sheet.cues.is_empty() {
      <div class="row screen-only">
        <button on.click={copy_text()}><Icon name={icons.copy_icon}/>"Copy as text"</button>
        <button class="primary" on.click={Window.print()}>
          <Icon name={icons.printer}/>"Print"
        </button>
      </div>
    }
  </header>
  <LapsedNotice/>
  if cue_sheet.cues.is_empty() {
    <div class="empty">
      <p>"There's nothing on this sheet yet. Add facts at the " <a href="/">"match desk"</a> "."</p>
      <QuickPick/>
    </div>
  }
  <ol class="sheet">
    for at, cue in cue_sheet.cues key cue.story { <Cue number={at + 1} cue={cue}/> }
  </ol>
}

view Cue(number: Int, cue: Ranked) {
  live line = voice.line(cue.fact)

  <li class="cue" class.used={cue.is_used()} data-kind={kind_of(cue.fact).name}>
    <b class="position">{number}</b>
    <div class="words">
      <Sentence line={@line}/>
      if cue.is_used() { <span class="badge">"Used on air"</span> }
      <ul class="results">
        for at, support in support_lines(cue.fact, voice.current) key at { <li>{support}</li> }
      </ul>
    </div>
    <div class="screen-only"><UsedButton ranked={cue} sentence={@line.sentence()}/></div>
  </li>
}
