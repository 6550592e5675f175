// The form for renaming or merging a team, a player or an arena.
import widgets/dialog
import ../rules/proposal { Request, series_with }
import ../rules/series { NameKind }
import ../state/names
import ../state/renaming
import ../state/results
import ../wording/english
import ../wording/refusal { rename_reason }
import ./name_fields { NameField }

pub view RenameForm(on.close) {
  var request = Request { kind: :team, picked: "", typed: "" }
  var problem: Text? = none
  live picked = names.former.current(@request.kind, @request.picked)
  live count = series_with(@request.kind, @picked, results.names_of(@request.kind), results.log)

  task clear_problem {
    restart on @request

    @problem = none
  }

  action submit() {
    skip if running

    is_done = await renaming.carry_out(Request { ..@request, picked: @picked }) catch refusal {
      @problem = rename_reason(refusal)
      return
    }

    if is_done { await on.close() }
  }

  <dialog.AlertDialog class="rename-form" aria-label="Rename or merge" on.close={on.close()}>
    <form on.submit={submit()}>
      <h2>"Rename or merge"</h2>
      <div class="segmented" role="group" aria-label="Kind of name">
        for kind in NameKind.all {
          <button
            type="button"
            aria-pressed={kind == @request.kind}
            on.click={
              if kind != @request.kind { @request = Request { ..@request, kind, picked: "" } }
            }
          >
            {english.name_kind(kind)}
          </button>
        }
      </div>
      <NameField
        label="Current name"
        text={@request.picked}
        kind={@request.kind}
        unknown="The log has no such {@request.kind.name}."
        on.input={@request.picked = value}
      />
      <label>"New name" <input autocomplete="off" value={edit @request.typed}/></label>
      <small class="muted">
        "To merge it into another {@request.kind.name}, type that one's name."
      </small>
      <output>
        if @count > 0 {
          "{@count.with_commas()} series {if @count == 1 { "has" } else { "have" }} the name {@picked}."
        }
      </output>
      if @problem is some(message) { <p class="danger" role="alert">{message}</p> }
      <footer>
        <button type="button" on.click={on.close()}>"Cancel"</button>
        <button class="primary">"Rename"</button>
      </footer>
    </form>
  </dialog.AlertDialog>
}
