// The warning that stays in sight for as long as the books on show aren't saved. A dialog hides the
// page behind it, so each one that adds a change draws this too.
import widgets/dialog
import ../state/editing
import ../state/library
import ../state/saving

pub view Unsaved() {
  if not saving.copies.is_saved() {
    <div class="alert danger unsaved" role="alert">
      <p>
        <b>"These books aren't saved."</b>
        if saving.copies.has_clash() {
          " Another tab has changed the books since this one last saved. "
        } else {
          " The browser had no room for them, or wouldn't keep them. "
        }
        <button class="link" on.click={library.download()}>"Download these"</button>
        " before you leave or reload."
      </p>
      if saving.copies.has_clash() {
        <div class="row">
          <button class="small" on.click={await keep_these()}>"Keep these"</button>
          <button class="small" on.click={await show_theirs()}>"Show the other tab's"</button>
        </div>
      }
    </div>
  }
}

fn keep_these() {
  seen = saving.copies
  is_sure = await dialog.confirm(
    "Discard the other tab's changes?",
    "Another tab has changed the books, and these will take their place. To keep its changes, download them from that tab first.",
    accept: "Discard",
    is_destructive: true,
  )

  if is_sure { _ = editing.submit(:keep(seen.shown), seen) }
}

fn show_theirs() {
  seen = saving.copies
  is_sure = await dialog.confirm(
    "Discard what isn't saved?",
    "The other tab's books will take the place of these. To keep these, download them first.",
    accept: "Discard",
    is_destructive: true,
  )

  if is_sure { _ = editing.submit(:keep(seen.stored), seen) }
}
