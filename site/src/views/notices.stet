// Anything that a reader should know before trusting the figures.
import widgets/dialog
import ../state/dashboard
import ../state/editing
import ../state/library
import ../state/saving

pub view Notices() {
  if saving.is_damaged or library.sheet_problem is not none {
    <p class="alert warning">
      <span>"The books saved in this browser couldn't be read, so this is the sample."</span>
      if library.sheet_problem is some(problem) { " " <span>{problem}</span> }
    </p>
  }
  if not library.unused.is_empty() {
    <div class="alert warning" id="unused">
      <div>
        <p>
          "These cells of the sheet aren't in the figures or the download. If they should be, check the heading's spelling and the kind of row."
        </p>
        <ul>
          for cells in library.unused {
            <li>
              "{cells.heading}, in row {cells.rows[0]}"
              if cells.rows.size > 1 { " and {(cells.rows.size - 1).with_commas()} more" }
            </li>
          }
        </ul>
      </div>
    </div>
  }
  if library.change_count > 0 {
    <div class="alert row" id="changes">
      <span>
        "You've added {library.change_count.with_noun("change", "changes")} to these books."
        if library.misfits > 0 { " {library.misfits} no longer fit, and had to be left out." }
        for i, bill in library.bills_left_out key i {
          " Your bill {bill.terms.number} no longer fits, and had to be left out"
          if not bill.events.is_empty() {
            " with the {bill.events.size.with_noun("change", "changes")} made on it"
          }
          "."
        }
      </span>
      <button class="small end" on.click={await undo_all()}>"Undo all"</button>
    </div>
  }
  if dashboard.trails.is_empty() {
    <p class="alert" role="status">
      "No recorded work matches these filters. Remove one to see more."
    </p>
  }
}

fn undo_all() {
  seen = saving.copies
  if await dialog.confirm("Undo all of your changes?", accept: "Undo them", is_destructive: true) {
    _ = editing.submit(:undo_all, seen)
  }
}
