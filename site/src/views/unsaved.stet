// The warning that stays in sight for as long as the books on show aren't saved. A dialog hides the
// page behind it, so each one that adds a change draws this too.
import ../state/library

pub view Unsaved() {
  if not library.is_saved {
    <div class="alert danger unsaved" role="alert">
      <p>
        <b>"These books aren't saved."</b>
        " The browser has no room for them, or won't keep them. "
        <button class="link" on.click={library.download()}>"Download them"</button>
        " before you leave or reload."
      </p>
    </div>
  }
}
