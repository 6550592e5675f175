// Renaming or merging a team, a player or an arena.
import page
import widgets/dialog
import widgets/toasts
import ../rules/airing { Airing }
import ../rules/cues { CueSheets }
import ../rules/proposal { Proposal, Refusal, Request, propose }
import ../rules/rename { Rename }
import ../rules/series { Series }
import ../rules/setup { Setup }
import ./cue_sheet
import ./desk
import ./names
import ./on_air
import ./results

fn proposed(request: Request) -> Proposal {
  kind = request.kind
  prepared = on_air.names_of(kind) + cue_sheet.sheets.names_of(kind) + desk.setup.names_of(kind)
  propose(
    request,
    results.log,
    results.sample_ids,
    names.former,
    prepared,
    page.uuid(),
    names.renames.next_number(Clock.now()),
  )
}

// Gives false if she thinks better of a merge.
pub fn carry_out(request: Request) -> Bool {
  var proposal = proposed(request)
  if proposal.is_merge {
    (from, to) = (copy proposal.rename.from, copy proposal.rename.to)
    detail = "The log already has the {request.kind.name} {to}. The two histories become one, and everything is counted afresh."
    if not await dialog.confirm("Merge {from} into {to}?", detail: detail, accept: "Merge") {
      return false
    }

    // Another tab may have changed the log while she was being asked.
    proposal = proposed(request)
  }

  before = all_saved()
  if not await names.add(proposal.rename) { fail Refusal.not_saved }
  offer_undo(proposal, Saved { ..before, renames: before.renames + [proposal.rename] })
  true
}

// A rename rewrites nothing, so while the rest of this is as it was, removing it puts everything
// back.
data Saved {
  series: Map<Text, Series>,
  airings: Map<Text, Airing>,
  sheets: CueSheets,
  setup: Setup,
  renames: List<Rename>,
}

fn all_saved() -> Saved {
  Saved {
    series: results.saved,
    airings: on_air.saved,
    sheets: cue_sheet.saved(),
    setup: desk.saved(),
    renames: names.renames.all,
  }
}

action offer_undo(proposal: Proposal, after: Saved) {
  overlap if running

  if not await toasts.show_with_button(summary(proposal), "Undo") { return }
  if all_saved() != after {
    toasts.show(
      "That can't be undone, since the results, airings, cues, picks or former names have changed.",
      kind: :warning,
    )
  } else if not await names.undo(proposal.rename) {
    toasts.show("This browser couldn't save that, so nothing was undone.", kind: :error)
  }
}

fn summary(proposal: Proposal) -> Text {
  (from, to) = (proposal.rename.from, proposal.rename.to)
  if proposal.is_merge { "Merged {from} into {to}." } else { "Renamed {from} to {to}." }
}
