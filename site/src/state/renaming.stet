// Renaming or merging a team, a player or an arena.
import page
import widgets/dialog
import widgets/toasts
import ../rules/proposal { Proposal, Refusal, Request, propose }
import ./cue_sheet
import ./desk
import ./names
import ./on_air
import ./results

fn proposed(request: Request) -> Proposal {
  kind = request.kind
  aired = on_air.airings.flat_map(airing => airing.story.scope.names_of(kind))
  prepared = aired + cue_sheet.sheets.names_of(kind) + desk.setup.names_of(kind)
  propose(request, results.log, prepared, page.uuid(), names.renames.next_number(Clock.now()))
}

// Gives false if she thinks better of a merge.
pub fn carry_out(request: Request) -> Bool {
  var proposal = proposed(request)
  if proposal.is_merge {
    (from, to) = (copy proposal.rename.from, copy proposal.rename.to)
    detail = "The log already has the {request.kind.name} {to}. The two histories become one, and everything is counted afresh."
    if not await dialog.confirm("Merge {from} into {to}?", detail: detail, accept: "Merge") {
      return false
    }

    // Another tab may have changed the log while she was being asked.
    proposal = proposed(request)
  }

  if not await names.add(proposal.rename) { fail Refusal.not_saved }
  toasts.show(summary(proposal), kind: :success)
  true
}

fn summary(proposal: Proposal) -> Text {
  (from, to) = (proposal.rename.from, proposal.rename.to)
  if proposal.is_merge { "Merged {from} into {to}." } else { "Renamed {from} to {to}." }
}
