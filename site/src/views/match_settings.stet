// The format, players and arenas of the coming match, which are what the search tries as
// conditions.
import ../rules/matchup { Matchup }
import ../rules/series { BestOf, Side }
import ../state/desk
import ../state/editor
import ./name_fields { NamesField }

pub view MatchSettings(matchup: Matchup) {
  <div class="panel">
    <h2>"This match"</h2>
    <FormatPicker best_of={matchup.best_of} on.pick={desk.set_best_of(value)}/>
    for side in Side.all {
      entrant = matchup.on(side)
      <NamesField
        label="{entrant.team} players"
        side={side}
        chosen={entrant.players}
        kind={:player}
        on.change={desk.set_lineup(entrant.team, value)}
      />
    }
    <NamesField
      label="Arenas"
      chosen={matchup.arenas}
      kind={:arena}
      on.change={desk.set_arenas(value)}
    />
    if desk.has_own_picks {
      <button class="ghost small" on.click={desk.clear_own_picks()}>
        "Reset players and arenas"
      </button>
    }
    <button on.click={editor.open_for(matchup)}>"Log this match's result"</button>
  </div>
}

pub view FormatPicker(best_of: BestOf, on.pick: BestOf) {
  <div class="segmented" role="group" aria-label="Format">
    for format in BestOf.all {
      <button type="button" aria-pressed={format == best_of} on.click={on.pick(format)}>
        "Bo{format.games}"
      </button>
    }
  </div>
}
