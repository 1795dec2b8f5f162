// A bill's entries, with a column for each step that has touched any of them.
import extra/data_table { Column, column }
import ../rules/statement { Line }
import ../rules/steps { Step }
import ../rules/totals { total }
import ../rules/trails { Trail }
import ./amount { Amount }
import ./pager { Pager }

// `shares` is how a change that's being typed would land, and is empty if there's none.
pub view BillLines(lines: List<Trail>, shares: List<Int>) {
  var query = data_table.Query { page_size: 100 }
  live rows = lines.map(line => Line.of(line))
  live table = data_table.table(
    @rows,
    row => row.id,
    columns(lines, not shares.is_empty()),
    @query,
    on.query: @query = value,
  )

  <div>
    <data_table.Table
      table={@table}
      label="Entries on this bill"
      id="lines"
      cards={false}
      class="lines pin-first wrap-headings"
    >
      view cell(row, field) {
        if Step.from_name(field) is some(step) {
          cents = row.amount(step) else panic("that step has no column")
          <span class="step-{step.name}" class.hit={cents > 0 and step.role is :loss(_) | :gain}>
            <Amount cents={cents}/>
          </span>
        } else if field == "share" {
          at = lines.find_where(line => line.entry.id == row.id) else return
          if shares.get(at) is some(cents) { <b class="share"><Amount cents={cents}/></b> }
        } else {
          <span class="who pinned-name" data-tip={row.note}>
            "{row.person} " <small class="muted">"{row.id} · {row.work}"</small>
          </span>
        }
      }
    </data_table.Table>
    <Pager table={@table} label="Pages of entries"/>
  </div>
}

fn columns(lines: [Trail], has_preview: Bool) -> List<Column> {
  flow = total(lines)
  steps = Step.all.filter(step => step is not :unbilled | :billed and step.amount(flow) > 0)
  var shown: List<Column> = [column("id", "Entry")]
  if has_preview {
    shown.push(column("share", "Your change", numeric: true, has_data: false))
  }

  shown + steps.map(step => column(step.name, step.label))
}
