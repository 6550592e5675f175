// One fact in the ranked list.
import icons { Icon }
import ../rules/airing { Story }
import ../rules/fact { Fact }
import ../rules/kind { kind_of }
import ../rules/ranking { Ranked }
import ../state/cue_sheet
import ../state/on_air
import ../state/voice
import ../wording/sentence { Line }
import ./evidence { Evidence }
import ./pips { MilestonePips, StreakPips }

pub view FactCard(ranked: Ranked) {
  var is_open = false
  live kind = kind_of(ranked.fact)
  live line = voice.line(ranked.fact)

  <li class="fact" class.used={ranked.is_used()} data-kind={@kind.name}>
    <div class="rarity"><b>{ranked.score}</b><small>"rarity"</small></div>
    <div class="body">
      <p class="tags">
        <span class="kind">{@kind.label}</span>
        <span class="unit">"Counts {ranked.fact.scope.unit.name}"</span>
        if ranked.is_used() {
          <span class="aired">"Used on air"</span>
        } else if not ranked.earlier_uses.is_empty() {
          <span class="aired">"Updated since it aired"</span>
        }
      </p>
      <Sentence line={@line}/>
      <div class="support">
        <Picture fact={ranked.fact}/>
        <button class="ghost small" aria-expanded={@is_open} on.click={@is_open = not @is_open}>
          {support_label(ranked.fact)}
          <Icon name={if @is_open { icons.chevron_up } else { icons.chevron_down }}/>
        </button>
      </div>
    </div>
    <div class="actions">
      <CueButton story={ranked.story} sentence={@line.sentence()}/>
      <UsedButton ranked={ranked} sentence={@line.sentence()}/>
    </div>
    if @is_open { <Evidence ranked={ranked}/> }
  </li>
}

view CueButton(story: Story, sentence: Text) {
  is_cued = cue_sheet.has(story)
  label = if is_cued { "On the sheet" } else { "Add to sheet" }

  <button
    class="small"
    class.cued={is_cued}
    aria-label="{label}: {sentence}"
    on.click={
      if is_second_click(event) { return }
      if is_cued { cue_sheet.take_off(story) } else { cue_sheet.add([story]) }
    }
  >
    <Icon name={if is_cued { icons.check } else { icons.plus }}/>
    {label}
  </button>
}

pub view UsedButton(ranked: Ranked, sentence: Text) {
  label = if ranked.is_used() { "Mark unused" } else { "Mark used" }

  <button
    class="ghost small"
    aria-label="{label}: {sentence}"
    on.click={
      if is_second_click(event) { return }
      if ranked.is_used() { on_air.forget(ranked.uses) } else { on_air.mark_used(ranked, sentence) }
    }
  >
    <Icon name={if ranked.is_used() { icons.undo_2 } else { icons.radio }}/>
    {label}
  </button>
}

// These buttons turn into their opposites, so the rest of a double click would undo its first half.
fn is_second_click(click: PointerEvent) -> Bool { click.click_count > 1 }

fn support_label(fact: Fact) -> Text {
  if fact.finding is :first {
    "Why it's here"
  } else {
    "See the {fact.support().size} {fact.scope.unit.name}"
  }
}

view Picture(fact: Fact) {
  match fact.finding {
    :streak(streak, _) => <StreakPips streak={streak}/>
    :milestone(milestone) => <MilestonePips milestone={milestone}/>
    :first => {}
  }
}

pub view Sentence(line: Line) {
  <p class="sentence" lang={voice.current.code}>
    for at, phrase in line.phrases key at {
      if at > 0 { " " }
      match phrase.role {
        :plain => "{phrase.text}"
        :subject => <b>{phrase.text}</b>
        :count => <strong>{phrase.text}</strong>
        :condition(_) => <mark>{phrase.text}</mark>
      }
    }
    "."
  </p>
  <p class="follow-up" lang={voice.current.code}>{line.follow_up}</p>
}
