// Draws up a bill for a matter's unbilled work.
import widgets/dialog { Dialog }
import ../rules/drafts { Draft, Pricing }
import ../rules/entries { Matter }
import ../rules/figures { short_date }
import ../state/calendar
import ../state/dashboard
import ../state/editing
import ../state/library
import ../state/saving
import ./dialog_header { DialogHeader }
import ./draft_lines { DraftLines }
import ./unsaved { Unsaved }

pub view DraftDialog(matter: Matter, on.close) {
  var draft = Draft.of(library.books, matter)
  live verdict = @draft.verdict(library.books, calendar.day)

  fn raise() {
    :ready(bill) = copy @verdict else return
    if not editing.submit(:raise(bill), saving.copies) { return }
    on.close()
    dashboard.open_bill(bill.terms.number)
  }

  <Dialog class="roomy draft" aria-label="Draft bill" on.close={on.close()}>
    <DialogHeader
      title="{matter.client}: {matter.title}"
      detail="A draft bill, to be dated {short_date(calendar.day)}, for the matter led by {matter.partner}. It has all of that matter's unbilled entries, whatever the filters or the band."
      on.close={on.close()}
    />
    <Unsaved/>
    <form class="form-bar" on.submit={raise()}>
      <label>
        "Bill number"
        <input autocomplete="off" aria-describedby="draft-hint" value={edit @draft.number}/>
      </label>
      <label>
        "Terms"
        <select value={edit @draft.pricing}>
          for pricing in Pricing.all { <option value={pricing.name}>{pricing.label}</option> }
        </select>
      </label>
      if @draft.pricing == :fixed_fee {
        <label>
          "Fee"
          <input
            inputmode="decimal"
            autocomplete="off"
            placeholder="$0.00"
            aria-describedby="draft-hint"
            value={edit @draft.fee}
          />
        </label>
      }
      <label>
        "Agreed by"
        <select value={edit @draft.agreed_by}>
          for name in library.approvers { <option value={name}>{name}</option> }
        </select>
      </label>
      <button class="primary" disabled={@verdict is not :ready(_)}>"Raise the bill"</button>
      <small
        id="draft-hint"
        role="status"
        class={if @verdict is :ready(_) { "muted" } else { "danger" }}
      >
        match @verdict {
          :ready(_) => "{hint(@draft.pricing)} Nothing changes until you raise the bill."
          :refused(obstacle) => "{obstacle.reason}"
          :outdated(false) => "Another tab has billed this work, so this draft can't be raised."
          :outdated(true) => {
            "Another tab has changed what's unbilled on this matter. "
            <button type="button" class="link" on.click={@draft.update(library.books)}>
              "Update the draft"
            </button>
          }
        }
      </small>
    </form>
    <DraftLines draft={edit @draft}/>
  </Dialog>
}

fn hint(pricing: Pricing) -> Text {
  match pricing {
    :hourly => "Each entry is priced at its agreed rate."
    :fixed_fee => "The fee is shared by standard value."
  }
}
