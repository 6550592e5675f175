// The form for logging a series, or correcting one.
import icons { Icon }
import router
import widgets/dialog
import ../rules/drafting { add_game, needs_another_game, set_team, wins_so_far }
import ../rules/entry { Entry, GameEntry }
import ../rules/former_names { taken_for }
import ../rules/series { Side }
import ../state/editor
import ../state/names
import ../state/results
import ../wording/refusal { entry_reason }
import ./match_settings { FormatPicker }
import ./name_fields { NameField, NamesField }

pub view SeriesForm(opened: Entry) {
  var entry = opened
  var problem: Text? = none
  live title = if results.find(opened.id) is none { "Log a series" } else { "Edit a series" }
  live former_names = names.former.read_entry(@entry).1

  task clear_problem {
    restart on @entry

    @problem = none
  }

  task guard_typing {
    run while @entry != opened

    await router.ask_before_leaving("The series that you're entering hasn't been saved. Leave?")
  }

  action leave() {
    skip if running

    if @entry == opened
        or await dialog.confirm(
          "Discard what you've entered?",
          accept: "Discard",
          decline: "Keep editing",
        ) {
      editor.close()
    }
  }

  <dialog.AlertDialog class="series-form" aria-label={@title} on.close={leave()}>
    <form on.submit={editor.save(@entry) catch refusal { @problem = entry_reason(refusal) }}>
      <h2>{@title}</h2>
      <Particulars entry={edit @entry}/>
      for at, _ in @entry.games key at {
        <GameFields
          number={at + 1}
          game={edit @entry.games[at]}
          blue={team_label(@entry, :blue)}
          red={team_label(@entry, :red)}
          can_remove={at > 0 and at + 1 == @entry.games.size}
          on.remove={_ = @entry.games.pop()}
        />
      }
      <div class="progress">
        <output>"{wins_so_far(@entry, :blue)}–{wins_so_far(@entry, :red)}"</output>
        if needs_another_game(@entry) {
          <span class="muted">"You can save now, and add the rest as it's played."</span>
          <button type="button" on.click={add_game(edit @entry)}>
            <Icon name={icons.plus}/>
            "Add game {@entry.games.size + 1}"
          </button>
        }
      </div>
      if not @former_names.is_empty() {
        <p class="alert" role="status">
          "A former name means the current one, so this takes {taken_for(@former_names)}."
        </p>
      }
      <footer>
        if @problem is some(message) { <p class="danger" role="alert">{message}</p> }
        <button type="button" on.click={leave()}>"Cancel"</button>
        <button class="primary">"Save"</button>
      </footer>
    </form>
  </dialog.AlertDialog>
}

fn team_label(entry: Entry, side: Side) -> Text {
  name = if side == :blue { entry.blue.trim() } else { entry.red.trim() }
  if not name.is_empty() { name } else if side == :blue { "Blue" } else { "Red" }
}

view Particulars(edit entry: Entry) {
  <div class="pair">
    for side in Side.all {
      <NameField
        label={if side == :blue { "Blue side" } else { "Red side" }}
        side={side}
        text={if side == :blue { @entry.blue } else { @entry.red }}
        kind={:team}
        on.input={set_team(edit @entry, side, value, results.log, former: names.former)}
      />
    }
    <div class="pair when">
      <label>"Date" <input type="date" value={edit @entry.day}/></label>
      <label>"Start" <input type="time" value={edit @entry.starts_at}/></label>
    </div>
    <div class="names">
      <span>"Format"</span>
      <FormatPicker best_of={@entry.best_of} on.pick={@entry.best_of = value}/>
    </div>
  </div>
}

view GameFields(
  number: Int,
  edit game: GameEntry,
  blue: Text,
  red: Text,
  can_remove: Bool,
  on.remove,
) {
  prefix = "Game {number} "

  <div class="game pair" role="group" aria-label="Game {number}">
    <h3>
      "Game {number}"
      if can_remove {
        <button type="button" class="ghost small" on.click={on.remove()}>
          "Remove game {number}"
        </button>
      }
    </h3>
    <NameField
      label="Arena"
      prefix={prefix}
      text={@game.arena}
      kind={:arena}
      on.input={@game.arena = value}
    />
    <div class="names">
      <span>"Winner"</span>
      <div class="segmented winner">
        for side in Side.all {
          team = if side == :blue { blue } else { red }
          <button
            type="button"
            data-side={side.name}
            aria-label="{team} won game {number}"
            aria-pressed={@game.winner == side}
            on.click={@game.winner = side}
          >
            {team}
          </button>
        }
      </div>
    </div>
    for side in Side.all {
      <NamesField
        label="{if side == :blue { blue } else { red }} players"
        prefix={prefix}
        side={side}
        chosen={if side == :blue { @game.blue_players } else { @game.red_players }}
        kind={:player}
        allows_new={true}
        on.change={
          if side == :blue { @game.blue_players = value } else { @game.red_players = value }
        }
      />
    }
  </div>
}
