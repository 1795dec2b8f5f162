// A bill's entries, with a column for each step that has touched any of them.
import extra/data_table { Column, column }
import ../rules/statement { Line }
import ../rules/steps { Step }
import ../rules/totals { total }
import ../rules/trails { Trail }
import ./amount { Amount }

pub view BillLines(lines: List<Trail>) {
  live rows = lines.map(line => Line.of(line))
  live table = data_table.table(@rows, row => row.id, columns(lines), is_paged: false)

  <data_table.Table
    table={@table}
    label="Entries on this bill"
    id="lines"
    cards={false}
    class="lines pin-first"
  >
    view cell(row, field) {
      at = lines.find_where(line => line.entry.id == row.id) else return
      if Step.from_name(field) is some(step) {
        cents = step.amount(lines[at].flow)
        <span class="step-{step.name}" class.hit={cents > 0 and step.role is :loss(_) | :gain}>
          <Amount cents={cents}/>
        </span>
      } else {
        <span class="who" data-tip={lines[at].entry.note}>
          "{row.person} " <small class="muted">"{row.id} · {row.work}"</small>
        </span>
      }
    }
  </data_table.Table>
}

fn columns(lines: [Trail]) -> List<Column> {
  flow = total(lines)
  steps = Step.all.filter(step => step != :billed and step.amount(flow) > 0)
  [column("id", "Entry")] + steps.map(step => column(step.name, step.label))
}
